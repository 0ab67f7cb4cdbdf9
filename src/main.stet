// The command line, and all of the program's use of files.
import cli
import cores
import io
import system
import ./answer_boxes
import ./codec
import ./pbm
import ./samples/canvas
import ./samples/office
import ./stored

// Stores scanned forms as just what was written or stamped on them.
type Command =
  | encode(scans: Files, Encoding)  // store each scan NAME.pbm as NAME.marks
  | decode(pages: Files, Decoding)  // rebuild each NAME.marks as NAME.pbm
  | sample(Sampling)                // make up some blanks and scans to try

type Files = List<cli.File> where it.size > 0

data Encoding {
  out: cli.File,  // the folder for the stored pages
}

data Decoding {
  out: cli.File,  // the folder for the rebuilt pages
}

data Sampling {
  out: cli.File,     // the folder to make blanks/ and scans/ in
  forms: Count = 4,  // how many different forms
  pages: Count = 6,  // how many scans
  dpi: Dpi = 300,    // dots per inch
}

type Count = Int where it >= 1, "has to be at least 1"
type Dpi = Int where 100 <= it <= 600 and it % 100 == 0, "has to be 100, 200, 300, 400, 500 or 600"

Command is cli.Cli
Encoding is cli.Cli { out as "-o --out DIR" }
Decoding is cli.Cli { out as "-o --out DIR" }
Sampling is cli.Cli { out as "-o --out DIR" }

const some_page_failed: u8 = 1
const could_not_start: u8 = 2

fn main() -> u8 {
  command = cli.read<Command>("dropout") catch e { return cli.report(e) }
  run(command) catch e { complain(could_not_start, "{e}") }
}

fn run(command: Command) -> u8 {
  match command {
    :encode(scans, options) => encode_all(scans, options.out.path())
    :decode(pages, options) => decode_all(pages, options.out.path())
    :sample(options) => {
      make_samples(options.out.path(), canvas.a4(options.dpi / 100), options.forms, options.pages)
      0
    }
  }
}

fn encode_all(scans: [cli.File], out: Path) -> u8 {
  io.make_folders(out)
  convert_all(scans, scan => {
    file = stored.format(codec.encode(pbm.parse(io.read(scan.path())), [], 2))
    save_once("{out}/{stem(scan.text())}.marks", file)
    "stored whole, {file.size} bytes"
  })
}

fn decode_all(pages: [cli.File], out: Path) -> u8 {
  io.make_folders(out)
  convert_all(pages, page => {
    picture = codec.decode(stored.parse(io.read(page.path())), [])
    save_once("{out}/{stem(page.text())}.pbm", pbm.format(picture))
    "rebuilt"
  })
}

fn make_samples(out: Path, paper: canvas.Paper, form_count: Count, page_count: Count) {
  io.make_folders("{out}/blanks")
  io.make_folders("{out}/scans")
  editions = office.editions(form_count)
  _ = cores.map(editions, edition => {
    form = edition.draw(paper)
    save_once("{out}/blanks/{edition.name()}.pbm", pbm.format(form.sheet.picture()))
    save_once("{out}/blanks/{edition.name()}.boxes", answer_boxes.format(form.boxes()))
  })

  _ = cores.map(List.filled_by(page_count, i => i + 1), page_number => {
    (name, scan) = office.post(paper, editions, page_number)
    save_once("{out}/scans/{name}.pbm", pbm.format(scan))
  })
}

type Outcome = done(Text) | failed(Text)

// Converts the files on all cores, and reports on each in order. One that fails doesn't stop the
// rest. Returns the exit code.
fn convert_all<E: Shown>(
  files: [cli.File],
  convert: concurrent fn(cli.File) -> Text fails E,
) -> u8 {
  cores.fold(
    files,
    :in_order,
    u8(0),
    file => {
      summary = convert(file) catch e { return Outcome.failed("{file.text()}: {e}") }
      Outcome.done("{file.text()}: {summary}")
    },
    (edit exit_code, take outcome) => match outcome {
      :done(line) => Console.print(line)
      :failed(line) => exit_code = complain(some_page_failed, line)
    },
  )
}

// A file that's already there may be the only copy of another page, so it's never replaced. It
// counts as saved if it has these very bytes, so that a run that was interrupted can be repeated.
fn save_once(path: Path, contents: [u8]) {
  io.save_new(path, contents) catch e {
    if e.reason is not :exists or io.read(path) != contents { fail e }
    io.sync(path)
    io.sync_parent(path)
  }
}

// Returns a file's name without its folder or its extension.
fn stem(path: Str) -> Str {
  name = path.cut_last('/').1 else path
  name.cut_last('.').0
}

test stem {
  "scans/0001.pbm" => "0001"
  "a.b/c.d.pbm"    => "c.d"
  "a.b/page"       => "page"
}

fn complain(exit_code: u8, message: Str) -> u8 {
  io.report(exit_code, "dropout: {system.unquoted_line(message)}")
}
