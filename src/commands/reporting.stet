// Works on a command's files side by side, and reports on them in the order they were given.
part of main

type Outcome = done(Text) | failed(Text)

// A core has this many files under way, so that it can work on one while others wait for the disk.
const tasks_per_core = 4

// Converts the files on all cores, and reports on each in order. One that fails doesn't stop the
// rest. Returns the exit code.
fn convert_all<E: Shown>(
  files: [cli.File],
  convert: concurrent fn(cli.File) -> Text fails E,
) -> u8 {
  convert_groups(files, List.filled_by(files.size, i => List.filled(1, i)), convert)
}

// Each group has the indexes of one file, which is converted once and reported at each of them.
fn convert_groups<E: Shown>(
  files: [cli.File],
  groups: [List<Int>],
  convert: concurrent fn(cli.File) -> Text fails E,
) -> u8 {
  with Run = Progress { count: groups.size } {
    cores.each(
      min(cores.count(), groups.size),
      _ => tasks.each_index(tasks_per_core, tasks_per_core, _ => {
        while Run.start_next() is some(next) {
          group = groups[next]
          summary = convert(files[group[0]]) catch e {
            for index in group { Run.finish(index, :failed("{files[index].text()}: {e}")) }
            continue
          }

          for index in group { Run.finish(index, :done("{files[index].text()}: {summary}")) }
        }
      }),
    )

    Run.exit_code()
  }
}

// `waiting` has the outcomes that came before an earlier file's did.
type Progress {
  count: Size,
  started: Size = 0,
  reported: Size = 0,
  waiting: Map<Int, Outcome> = Map(),
  code: u8 = 0,
}

locked port Run = Progress { start_next, finish, exit_code }

fn Progress.start_next(edit self) -> Int? {
  if @started == @count { return none }
  @started += 1
  @started - 1
}

fn Progress.finish(edit self, index: Int, take outcome: Outcome) {
  @waiting[index] = outcome
  while @waiting.swap_remove(@reported) is some(next) {
    match next {
      :done(line) => Console.print("{system.unquoted_line(line)}")
      :failed(line) => @code = complain(some_page_failed, line)
    }

    @reported += 1
  }
}

fn Progress.exit_code(self) -> u8 { @code }
