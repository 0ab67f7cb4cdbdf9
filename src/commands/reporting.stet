// Works on a command's files side by side, and reports on them in the order they were given.
part of main

type Outcome = done(Text) | failed(Text)

// A core has this many files under way, so that it can work on one while others wait for the disk.
const tasks_per_core = 4

// How often a file is converted if it's named several times. It's reported each time either way.
type Repeats = each_time | once

// The arguments that have the same job share one conversion.
type Job = argument(index: Int) | file(Place) | spelling(Text)

fn job_of(files: [cli.File], index: Int, repeats: Repeats) -> Job {
  if repeats is :each_time { return :argument(index) }
  path = files[index].path()
  {
    found = stat_of(path)
    if found.kind == :file { return :file(place_of(path, found)) }
  } catch _ {}

  // What's wrong with anything else is reported when it's read, under its own spelling.
  :spelling(path.display())
}

// Converts the files on all cores, and reports on each in order. One that fails doesn't stop the
// rest. Returns the exit code.
fn convert_all<E: Shown>(
  files: [cli.File],
  repeats: Repeats,
  convert: concurrent fn(cli.File) -> Text fails E,
) -> u8 {
  groups = List.filled_by(files.size, i => i).group_by(i => job_of(files, i, repeats)).values()
  with Run = Progress { count: groups.size } {
    cores.each(
      min(cores.count(), groups.size),
      _ => tasks.each_index(tasks_per_core, tasks_per_core, _ => {
        while Run.start_next() is some(next) {
          group = groups[next]
          summary = convert(files[group[0]]) catch e {
            for index in group { Run.finish(index, :failed("{files[index].text()}: {e}")) }
            continue
          }

          for index in group { Run.finish(index, :done("{files[index].text()}: {summary}")) }
        }
      }),
    )

    Run.exit_code()
  }
}

// `waiting` has the outcomes that came before an earlier file's did.
type Progress {
  count: Size,
  started: Size = 0,
  reported: Size = 0,
  waiting: Map<Int, Outcome> = Map(),
  code: u8 = 0,
}

locked port Run = Progress { start_next, finish, exit_code }

fn Progress.start_next(edit self) -> Int? {
  if @started == @count { return none }
  @started += 1
  @started - 1
}

fn Progress.finish(edit self, index: Int, take outcome: Outcome) {
  @waiting[index] = outcome
  while @waiting.swap_remove(@reported) is some(next) {
    match next {
      :done(line) => Console.print("{system.unquoted_line(line)}")
      :failed(line) => @code = complain(some_page_failed, line)
    }

    @reported += 1
  }
}

fn Progress.exit_code(self) -> u8 { @code }
