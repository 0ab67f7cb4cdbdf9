// The command line, and all of the program's use of files.
import cli
import cores
import file_changes
import file_details
import io
import system
import tasks
import ./answer_boxes
import ./bitmap { Bitmap }
import ./blank { Blank }
import ./choosing
import ./codec
import ./kept_areas
import ./marks { Tolerance }
import ./pbm
import ./recognition { Form }
import ./samples/canvas
import ./samples/office
import ./stored
import ./turning { Turn }

// Stores scanned forms as just what was written or stamped on them.
type Command =
  | encode(scans: Files, Encoding)       // store each scan NAME.pbm as NAME.marks
  | identify(scans: Files, Identifying)  // say which blank encode would choose for each scan
  | decode(pages: Files, Decoding)       // rebuild each NAME.marks as NAME.pbm
  | sample(Sampling)                     // make up some blanks and scans to try

type Files = List<cli.File> where it.size > 0

const default_tolerance = 2

data Encoding {
  blanks: cli.File,  // the folder that has NAME.pbm and NAME.boxes for each blank
  out: cli.File,     // the folder for the stored pages
  // how many pixels from the print noise may be; 0 loses nothing
  tolerance: Tolerance = default_tolerance,
  done: cli.File?,  // the folder to move each scan into, once its page is stored
}

data Identifying {
  blanks: cli.File,  // the folder that has NAME.pbm and NAME.boxes for each blank
}

data Decoding {
  blanks: cli.File,  // the folder that has the blanks
  out: cli.File,     // the folder for the rebuilt pages
  upright: Bool,     // turn each form the right way up
}

data Sampling {
  out: cli.File,        // the folder to make blanks/ and scans/ in
  forms: Count = 4,     // how many different forms
  pages: Count = 6,     // how many scans
  dpi: Dpi = 300,       // dots per inch
  turn: Degrees = 0,    // how far the scans are turned clockwise
  size: Percent = 100,  // how large the scanned pages were printed, in percent
}

type Count = Int where it >= 1, "has to be at least 1"
type Dpi = Int where 100 <= it <= 600 and it % 100 == 0, "has to be 100, 200, 300, 400, 500 or 600"
type Degrees = Int where it is 0 | 90 | 180 | 270, "has to be 0, 90, 180 or 270"
type Percent = Int where 90 <= it <= 105, "has to be from 90 to 105"

Command is cli.Cli

Encoding is cli.Cli {
  blanks as "-b --blanks DIR",
  out as "-o --out DIR",
  tolerance as "-t --tolerance PIXELS",
  done as "--done DIR"
}

Identifying is cli.Cli { blanks as "-b --blanks DIR" }
Decoding is cli.Cli { blanks as "-b --blanks DIR", out as "-o --out DIR" }
Sampling is cli.Cli { out as "-o --out DIR" }

const some_page_failed: u8 = 1
const could_not_start: u8 = 2

fn main() -> u8 {
  // No file is replaced, changed or removed, though one may be moved to a name that's free.
  claim never uses files except [
    files.read,
    io.make_folders,
    io.rename_new,
    io.save_new,
    io.sync,
    io.sync_parent,
    io.Folder.open_to_edit,
    file_changes.save_many,
    file_changes.SaveBatch.stage,
    file_details.copy_new,
  ]
  claim before file_changes.SaveBatch.stage(_, _, _, options, _) { options.overwrite is :nothing }
  claim never uses io.rename_new except [store_and_move]
  claim never uses file_details.copy_new except [store_and_move]

  command = cli.read<Command>("dropout") catch e { return cli.report(e) }
  run(command) catch e { complain(could_not_start, "{e}") }
}

fn run(command: Command) -> u8 {
  claim before store_and_move { command is :encode(_, options) and options.done is not none }

  match command {
    :encode(scans, options) => {
      forms = load_forms(options.blanks.path(), options.tolerance)
      if options.done is some(done) {
        encode_and_move_all(scans, forms, options.tolerance, options.out.path(), done.path())
      } else {
        encode_all(scans, forms, options.tolerance, options.out.path())
      }
    }
    :identify(scans, options) =>
      identify_all(scans, load_forms(options.blanks.path(), default_tolerance))
    :decode(pages, options) =>
      decode_all(pages, load_blanks(options.blanks.path()), options.upright, options.out.path())
    :sample(options) => {
      make_samples(options.out.path(), options)
      0
    }
  }
}

// A file in the folder of blanks that can't be used.
type BadBlank { file_name: Text, problem: Text }

BadBlank is Shown {
  fn text(self) -> Text { "the blank {@file_name}: {@problem}" }
}

fn blank_names(folder: Path) -> List<Text> {
  io.list_names(folder).filter_map(file_name => "{try file_name.strip_suffix(".pbm")}")
}

fn load_blank(folder: Path, name: Str) -> Blank {
  print = read_picture("{folder}/{name}.pbm") catch pbm.Invalid(e) {
    fail BadBlank { file_name: "{name}.pbm", problem: "{e}" }
  }

  Blank(name, print)
}

fn read_picture(path: Path) -> Bitmap {
  // Whatever is unusual or goes wrong is left to the plain way, which also says what it is.
  (read_in_pieces(path) catch _ { none }) else pbm.parse(io.read(path))
}

// Reads a binary PBM file without ever holding all of its bytes.
fn read_in_pieces(path: Path) -> Bitmap? {
  // A pipe can't be read twice.
  if io.stat(path)?.kind != :file { return none }
  file = io.open(path)
  file.fail_if_changed(() => pbm.parse_pieces(file.size(), (at, edit piece) => {
    if file.read_at(at, edit piece) < piece.size { fail file.error(:changed) }
  }))
}

fn load_blanks(folder: Path) -> List<Blank> {
  cores.map(blank_names(folder), name => load_blank(folder, name))
}

// A missing list of boxes is an error, since taking it for an empty one would lose answers. So is
// a blank that would be skipped, since its pages could be stored over another edition.
fn load_forms(folder: Path, tolerance: Tolerance) -> List<Form> {
  for file_name in io.list_names(folder) {
    if file_name.lower_ascii().ends_with(".pbm") and not file_name.ends_with(".pbm") {
      fail BadBlank { file_name, problem: "its name has to end in .pbm, with no capitals" }
    }
  }

  cores.map(blank_names(folder), name => {
    loaded = load_blank(folder, name)
    list = io.read_text("{folder}/{name}.boxes")
    boxes = answer_boxes.parse(list, loaded.print.width, loaded.print.height) catch e {
      fail BadBlank { file_name: "{name}.boxes", problem: "{e}" }
    }

    Form(loaded, kept_areas.find(loaded.print.unpack(), boxes, tolerance))
  })
}

fn encode_all(scans: [cli.File], forms: [Form], tolerance: Tolerance, out: Path) -> u8 {
  io.make_folders(out)
  convert_all(scans, scan => store(scan, forms, tolerance, out).summary)
}

fn encode_and_move_all(
  scans: [cli.File],
  forms: [Form],
  tolerance: Tolerance,
  out: Path,
  done: Path,
) -> u8 {
  io.make_folders(out)
  io.make_folders(done)

  // A scan that's named twice would be gone the second time.
  groups = List.filled_by(scans.size, i => i).group_by(i => place_of(scans[i].path())).values()
  convert_groups(scans, groups, scan => store_and_move(scan, forms, tolerance, out, done))
}

// Returns the same text however a file's path is spelled. Anything else goes by its spelling, and
// what's wrong with it is reported when it's read.
fn place_of(path: Path) -> Text {
  {
    if io.stat_no_follow(path)?.kind == :file { return io.real_path(path) }
  } catch _ {}

  path.display()
}

// The picture that was stored, and what the report says of it.
type Receipt { picture: Bitmap, summary: Text }

fn store(scan: cli.File, forms: [Form], tolerance: Tolerance, out: Path) -> Receipt {
  // What's saved is the page that was made of this very scan.
  claim if succeeds {
    any save_once(_, contents) returned _ {
      any codec.encode(encoded, _, _) returned page {
        encoded == result.picture and contents == stored.format(page)
      }
    }
  }

  claim before save_once(_, contents) {
    any read_picture(path) returned picture {
      path == scan.path() and any codec.encode(encoded, _, _) returned page {
        encoded == picture and contents == stored.format(page)
      }
    }
  }

  picture = read_picture(scan.path())
  page = codec.encode(picture, forms, tolerance)
  file = stored.format(page)
  save_once("{out}/{stem(scan.text())}.marks", file)
  how = if codec.identity(page) is some(form) { "over {form}" } else { "whole" }
  Receipt { picture, summary: "stored {how}, {file.size} bytes" }
}

// What went wrong with a scan after a page was stored under its name.
type BadMove =
  | not_moved(io.Error)
  | unsettled(io.Error)
  | not_stored(place: Text, why: Text)  // it isn't known to be the scan that was read

BadMove is Shown {
  fn text(self) -> Text {
    match self {
      :not_moved(cause) => "stored but not moved: {cause}"
      :unsettled(cause) => "stored, but its move needs checking: {cause}"
      :not_stored(place, why) => "not stored, and now at \"{place}\": {why}"
    }
  }
}

fn store_and_move(
  scan: cli.File,
  forms: [Form],
  tolerance: Tolerance,
  out: Path,
  done: Path,
) -> Text {
  claim before io.rename_new { store(scan, out: out) returned _ }

  // The scan only goes to its own name in `done`, or back from there.
  claim before io.rename_new(source, target, _) {
    scan.path().name() is some(name)
      and (source == scan.path() and target == path_in(done, name)
        or source == path_in(done, name) and target == scan.path())
  }

  claim before file_details.copy_new(source, target, _) {
    scan.path().name() is some(name) and source == path_in(done, name) and target == scan.path()
  }

  // Once it's been moved, it only counts as done if it's read back from `done`, and is the picture
  // that was stored.
  claim if succeeds {
    any store(_, _, _, _) returned receipt {
      after io.rename_new(_, target, _) returned _ { read_picture(target) returned receipt.picture }
    }
  }

  from = scan.path()
  seen = io.stat_no_follow(from) else fail io.error(from, :missing)
  Receipt { picture, summary } = store(scan, forms, tolerance, out)
  name = from.name() else panic("only a folder has no name, and it isn't a picture")
  to = path_in(done, name)
  if seen.kind == :file {
    check_picture(from, picture) catch e {
      may_be_there = is_same_place(from, to) catch _ { true }
      fail if may_be_there { BadMove.not_stored(from.display(), "{e}") } else { :not_moved(e) }
    }
  }

  {
    if is_same_place(from, to) { return summary }
    move_unchanged(from, to, seen)
  } catch e {
    fail BadMove.not_moved(e)
  }

  // It can still have been replaced in the instant after the last look.
  check_picture(to, picture) catch e {
    if e.reason is :missing { fail BadMove.unsettled(e) }
    put_back(to, from)
    fail BadMove.not_moved(io.error(from, e.reason))
  }

  sync_move(from, to) catch e { fail BadMove.unsettled(e) }
  "{summary}, moved"
}

// Fails unless a file has this picture. Its size, time and inode can all be those of another file.
fn check_picture(path: Path, picture: Bitmap) {
  claim if succeeds { read_picture(path) returned picture }

  // A pipe might never end.
  now = io.stat_no_follow(path) else fail io.error(path, :missing)
  if now.kind != :file { fail io.error(path, :changed) }
  found = read_picture(path) catch pbm.Invalid(_) { fail io.error(path, :changed) }
  if found != picture { fail io.error(path, :changed) }
}

fn path_in(folder: Path, name: system.FileName) -> Path { "{folder}/{name}" }

// Whether two paths spell one name in one folder. A link, soft or hard, is another place.
fn is_same_place(first: Path, second: Path) -> Bool {
  here = io.stat_no_follow(first) else return false
  there = io.stat_no_follow(second) else return false
  if here.kind == :link or there.kind == :link { return here.is_same_file(there) }
  io.real_path(first) == io.real_path(second)
}

// Moves a scan if it's still as it was `seen` before it was read. Otherwise a scanner has been at
// it, and the stored page may not be its own.
fn move_unchanged(from: Path, to: Path, seen: io.Stat) {
  // A link might lead nowhere from its new folder, and a pipe doesn't hold the scan.
  if seen.kind != :file {
    fail io.error(from, if seen.kind == :link { :link } else { :not_file })
  }

  // The syncs aren't left to the rename, so that there's no wait between it and the last look.
  io.sync(from)
  if io.is_open_for_writing(from) == true { fail io.error(from, :busy) }
  now = io.stat_no_follow(from) else fail io.error(from, :missing)
  if now != seen { fail io.error(from, :changed) }
  io.rename_new(from, to, durable: false)
}

// Undoes the move of a scan that isn't the stored one.
fn put_back(moved: Path, home: Path) {
  {
    // This program's limits refuse to rename a file to one that an argument names, as if they were
    // on different disks. It never removes a file, so the one that was moved has to stay.
    io.rename_new(moved, home, durable: false) catch io.Error { reason: :cross_device, .. } {
      file_details.copy_new(moved, home)
      fail BadMove.not_stored(moved.display(), "a copy has been put back")
    }
  } catch io.Error(e) {
    fail BadMove.not_stored(moved.display(), "it couldn't be put back: {e}")
  }

  sync_move(moved, home) catch e {
    fail BadMove.not_stored(home.display(), "a crash could leave it in the other folder: {e}")
  }
}

fn sync_move(from: Path, to: Path) {
  io.sync_parent(to)
  io.sync_parent(from)
}

fn identify_all(scans: [cli.File], forms: [Form]) -> u8 {
  claim never uses files except [files.read]

  convert_all(scans, scan => {
    if choosing.identify(read_picture(scan.path()), forms) is some(form) {
      "{form}"
    } else {
      "no blank"
    }
  })
}

fn decode_all(pages: [cli.File], blanks: [Blank], is_upright: Bool, out: Path) -> u8 {
  io.make_folders(out)
  convert_all(pages, page => {
    stored_page = stored.parse(io.read(page.path()))
    save_large_once(out, "{stem(page.text())}.pbm", () => {
      if is_upright {
        codec.decode_upright(stored_page, blanks)
      } else {
        codec.decode(stored_page, blanks)
      }
    })

    "rebuilt"
  })
}

fn make_samples(out: Path, options: Sampling) {
  paper = canvas.a4(options.dpi / 100)
  io.make_folders("{out}/blanks")
  io.make_folders("{out}/scans")
  editions = office.editions(options.forms)
  _ = cores.map(editions, edition => {
    form = edition.draw(paper)
    save_once("{out}/blanks/{edition.name()}.pbm", pbm.format(form.sheet.picture()))
    save_once("{out}/blanks/{edition.name()}.boxes", answer_boxes.format(form.boxes()))
  })

  _ = cores.map(List.filled_by(options.pages, i => i + 1), page_number => {
    (name, scan) = office.post(paper, editions, page_number, F64(options.size))
    save_once(
      "{out}/scans/{name}.pbm",
      pbm.format(turning.turned(scan, Turn.all[options.turn / 90])),
    )
  })
}

type Outcome = done(Text) | failed(Text)

// A core has this many files under way, so that it can work on one while others wait for the disk.
const tasks_per_core = 4

// Converts the files on all cores, and reports on each in order. One that fails doesn't stop the
// rest. Returns the exit code.
fn convert_all<E: Shown>(
  files: [cli.File],
  convert: concurrent fn(cli.File) -> Text fails E,
) -> u8 {
  convert_groups(files, List.filled_by(files.size, i => List.filled(1, i)), convert)
}

// Each group has the indexes of one file, which is converted once and reported at each of them.
fn convert_groups<E: Shown>(
  files: [cli.File],
  groups: [List<Int>],
  convert: concurrent fn(cli.File) -> Text fails E,
) -> u8 {
  with Run = Progress { count: groups.size } {
    cores.each(
      min(cores.count(), groups.size),
      _ => tasks.each_index(tasks_per_core, tasks_per_core, _ => {
        while Run.start_next() is some(next) {
          group = groups[next]
          summary = convert(files[group[0]]) catch e {
            for index in group { Run.finish(index, :failed("{files[index].text()}: {e}")) }
            continue
          }

          for index in group { Run.finish(index, :done("{files[index].text()}: {summary}")) }
        }
      }),
    )

    Run.exit_code()
  }
}

// `waiting` has the outcomes that came before an earlier file's did.
type Progress {
  count: Size,
  started: Size = 0,
  reported: Size = 0,
  waiting: Map<Int, Outcome> = Map(),
  code: u8 = 0,
}

locked port Run = Progress { start_next, finish, exit_code }

fn Progress.start_next(edit self) -> Int? {
  if @started == @count { return none }
  @started += 1
  @started - 1
}

fn Progress.finish(edit self, index: Int, take outcome: Outcome) {
  @waiting[index] = outcome
  while @waiting.swap_remove(@reported) is some(next) {
    match next {
      :done(line) => Console.print("{system.unquoted_line(line)}")
      :failed(line) => @code = complain(some_page_failed, line)
    }

    @reported += 1
  }
}

fn Progress.exit_code(self) -> u8 { @code }

// A file that's already there may be the only copy of another page, so it's never replaced. It
// counts as saved if it has these very bytes, so that a run that was interrupted can be repeated.
fn save_once(path: Path, contents: [u8]) {
  claim if succeeds {
    io.save_new(path, contents) returned _
      or any io.read(found_at, _) returned found { found_at == path and found == contents }
        and io.sync(path) returned _
        and io.sync_parent(path) returned _
  }

  io.save_new(path, contents) catch e {
    if e.reason is not :exists or io.read(path) != contents { fail e }
    io.sync(path)
    io.sync_parent(path)
  }
}

// Saves as `save_once` does, but lets go of the contents before it waits for the disk. Otherwise
// the pages that are waiting would take most of the memory. If the name is taken, or anything else
// stops it from being saved this way, the contents are made again for `save_once` to deal with.
fn save_large_once<E>(folder: Path, name: Str, make: fn() -> List<u8> fails E) {
  path: Path = "{folder}/{name}"
  is_free = not (io.exists(path) catch _ { true })
  if not (is_free and save_and_release(folder, name, make())) { save_once(path, make()) }
}

// Returns false if nothing has been saved, and the disk hasn't lost anything that it was given.
fn save_and_release(folder: Path, name: Str, take contents: List<u8>) -> Bool {
  opened = io.Folder.open_to_edit(folder) catch _ { return false }
  var held = contents
  file_changes.save_many((edit batch) => {
    options = file_changes.SaveOptions { mode: 0o666, overwrite: :nothing }
    batch.stage(opened, name, options, add => add(held)) catch _ { return false }
    held = []
    true
  }) catch io.Error { reason: :exists | :busy, .. } {
    false
  }
}

// Returns a file's name without its folder or its extension.
fn stem(path: Str) -> Str {
  name = path.cut_last('/').1 else path
  name.cut_last('.').0
}

test stem {
  "scans/0001.pbm" => "0001"
  "a.b/c.d.pbm"    => "c.d"
  "a.b/page"       => "page"
}

fn complain(exit_code: u8, message: Str) -> u8 {
  io.report(exit_code, "dropout: {system.unquoted_line(message)}")
}
