// The command line, and all of the program's use of files.
import cli
import cores
import io
import system
import ./codec
import ./pbm
import ./stored

// Stores scanned forms as just what was written or stamped on them.
type Command =
  | encode(scans: Files, Encoding)  // store each scan NAME.pbm as NAME.marks
  | decode(pages: Files, Decoding)  // rebuild each NAME.marks as NAME.pbm

type Files = List<cli.File> where it.size > 0

data Encoding {
  out: cli.File,  // the folder for the stored pages
}

data Decoding {
  out: cli.File,  // the folder for the rebuilt pages
}

Command is cli.Cli
Encoding is cli.Cli { out as "-o --out DIR" }
Decoding is cli.Cli { out as "-o --out DIR" }

const some_page_failed: u8 = 1
const could_not_start: u8 = 2

fn main() -> u8 {
  command = cli.read<Command>("dropout") catch e { return cli.report(e) }
  run(command) catch e { complain(could_not_start, "{e}") }
}

fn run(command: Command) -> u8 {
  match command {
    :encode(scans, options) => encode_all(scans, options.out.path())
    :decode(pages, options) => decode_all(pages, options.out.path())
  }
}

fn encode_all(scans: [cli.File], out: Path) -> u8 {
  io.make_folders(out)
  convert_all(scans, scan => {
    file = stored.format(codec.encode(pbm.parse(io.read(scan.path()))))
    save_once("{out}/{stem(scan.text())}.marks", file)
    "stored whole, {file.size} bytes"
  })
}

fn decode_all(pages: [cli.File], out: Path) -> u8 {
  io.make_folders(out)
  convert_all(pages, page => {
    picture = codec.decode(stored.parse(io.read(page.path())))
    save_once("{out}/{stem(page.text())}.pbm", pbm.format(picture))
    "rebuilt"
  })
}

type Outcome = done(Text) | failed(Text)

// Converts the files on all cores, and reports on each in order. One that fails doesn't stop the
// rest. Returns the exit code.
fn convert_all<E: Shown>(
  files: [cli.File],
  convert: concurrent fn(cli.File) -> Text fails E,
) -> u8 {
  cores.fold(
    files,
    :in_order,
    u8(0),
    file => {
      summary = convert(file) catch e { return Outcome.failed("{file.text()}: {e}") }
      Outcome.done("{file.text()}: {summary}")
    },
    (edit exit_code, take outcome) => match outcome {
      :done(line) => Console.print(line)
      :failed(line) => exit_code = complain(some_page_failed, line)
    },
  )
}

// A file that's already there may be the only copy of another page, so it's never replaced. It
// counts as saved if it has these very bytes, so that a run that was interrupted can be repeated.
fn save_once(path: Path, contents: [u8]) {
  io.save_new(path, contents) catch e {
    if e.reason is not :exists or io.read(path) != contents { fail e }
    io.sync(path)
    io.sync_parent(path)
  }
}

// Returns a file's name without its folder or its extension.
fn stem(path: Str) -> Str {
  name = path.cut_last('/').1 else path
  name.cut_last('.').0
}

test stem {
  "scans/0001.pbm" => "0001"
  "a.b/c.d.pbm"    => "c.d"
  "a.b/page"       => "page"
}

fn complain(exit_code: u8, message: Str) -> u8 {
  io.report(exit_code, "dropout: {system.unquoted_line(message)}")
}
