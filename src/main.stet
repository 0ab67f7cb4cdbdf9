// The commands. Only this module may use files, so what's in commands/ are its parts, and not
// modules of their own.
part commands/options, commands/loading, commands/saving, commands/moving, commands/places
part commands/sampling, commands/reporting

import cli
import cores
import file_changes
import file_details
import io
import system
import tasks
import ./answer_boxes
import ./bitmap { Bitmap }
import ./blank { Blank }
import ./choosing
import ./codec
import ./kept_areas
import ./marks { Tolerance }
import ./pbm
import ./recognition { Form }
import ./samples/canvas
import ./samples/office
import ./stored
import ./turning { Turn }

const some_page_failed: u8 = 1
const could_not_start: u8 = 2

fn main() -> u8 {
  // No file is replaced, changed or removed, though one may be moved to a name that's free.
  claim never uses files except [
    files.read,
    io.make_folders,
    io.rename_new,
    io.save_new,
    io.sync,
    io.sync_parent,
    io.Folder.open_to_edit,
    file_changes.save_many,
    file_changes.SaveBatch.stage,
    file_details.copy_new,
  ]
  claim before file_changes.SaveBatch.stage(_, _, _, options, _) { options.overwrite is :nothing }
  claim never uses io.rename_new except [store_and_move]
  claim never uses file_details.copy_new except [store_and_move]

  command = cli.read<Command>("dropout") catch e { return cli.report(e) }
  run(command) catch e { complain(could_not_start, "{e}") }
}

fn run(command: Command) -> u8 {
  claim before store_and_move { command is :encode(_, options) and options.done is not none }

  match command {
    :encode(scans, options) => {
      forms = load_forms(options.blanks.path(), options.tolerance)
      if options.done is some(done) {
        encode_and_move_all(scans, forms, options.tolerance, options.out.path(), done.path())
      } else {
        encode_all(scans, forms, options.tolerance, options.out.path())
      }
    }
    :identify(scans, options) =>
      identify_all(scans, load_forms(options.blanks.path(), default_tolerance))
    :decode(pages, options) =>
      decode_all(pages, load_blanks(options.blanks.path()), options.upright, options.out.path())
    :sample(options) => {
      make_samples(options.out.path(), options)
      0
    }
  }
}

fn encode_all(scans: [cli.File], forms: [Form], tolerance: Tolerance, out: Path) -> u8 {
  io.make_folders(out)
  convert_all(scans, :each_time, scan => store(scan, forms, tolerance, out).summary)
}

fn encode_and_move_all(
  scans: [cli.File],
  forms: [Form],
  tolerance: Tolerance,
  out: Path,
  done: Path,
) -> u8 {
  io.make_folders(out)
  io.make_folders(done)

  // A scan that's named twice would be gone the second time.
  convert_all(scans, :once, scan => store_and_move(scan, forms, tolerance, out, done))
}

// The picture that was stored, and what the report says of it.
type Receipt { picture: Bitmap, summary: Text }

// Whether these are the bytes of a page that was made of this picture.
spec fn is_page_of(contents: [u8], picture: Bitmap) -> Bool {
  any codec.encode(encoded, _, _) returned page {
    encoded == picture and contents == stored.format(page)
  }
}

fn store(scan: cli.File, forms: [Form], tolerance: Tolerance, out: Path) -> Receipt {
  // Nothing is saved but the page of this very scan.
  claim before save_once(_, contents) {
    any read_picture(path) returned picture {
      path == scan.path() and is_page_of(contents, picture)
    }
  }

  // A receipt is only given for a picture whose page has been saved.
  claim if succeeds {
    any save_once(_, contents) returned _ { is_page_of(contents, result.picture) }
  }

  picture = read_picture(scan.path())
  page = codec.encode(picture, forms, tolerance)
  file = stored.format(page)
  save_once("{out}/{stem(scan.text())}.marks", file)
  how = if codec.identity(page) is some(form) { "over {form}" } else { "whole" }
  Receipt { picture, summary: "stored {how}, {file.size} bytes" }
}

fn identify_all(scans: [cli.File], forms: [Form]) -> u8 {
  claim never uses files except [files.read]

  convert_all(scans, :each_time, scan => {
    if choosing.identify(read_picture(scan.path()), forms) is some(form) {
      "{form}"
    } else {
      "no blank"
    }
  })
}

fn decode_all(pages: [cli.File], blanks: [Blank], is_upright: Bool, out: Path) -> u8 {
  io.make_folders(out)
  convert_all(pages, :each_time, page => {
    stored_page = stored.parse(io.read(page.path()))
    save_large_once(out, "{stem(page.text())}.pbm", () => {
      if is_upright {
        codec.decode_upright(stored_page, blanks)
      } else {
        codec.decode(stored_page, blanks)
      }
    })

    "rebuilt"
  })
}

// Returns a file's name without its folder or its extension.
fn stem(path: Str) -> Str {
  name = path.cut_last('/').1 else path
  name.cut_last('.').0
}

test stem {
  "scans/0001.pbm" => "0001"
  "a.b/c.d.pbm"    => "c.d"
  "a.b/page"       => "page"
}

fn complain(exit_code: u8, message: Str) -> u8 {
  io.report(exit_code, "dropout: {system.unquoted_line(message)}")
}
