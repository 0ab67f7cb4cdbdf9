// Reads pictures, and the folder of blanks.
part of main

fn read_picture(path: Path) -> Bitmap {
  // Whatever is unusual or goes wrong is left to the plain way, which also says what it is.
  (read_in_pieces(path) catch _ { none }) else pbm.parse(io.read(path))
}

// Reads a binary PBM file without ever holding all of its bytes.
fn read_in_pieces(path: Path) -> Bitmap? {
  // A pipe can't be read twice.
  if io.stat(path)?.kind != :file { return none }
  file = io.open(path)
  file.fail_if_changed(() => pbm.parse_pieces(file.size(), (at, edit piece) => {
    if file.read_at(at, edit piece) < piece.size { fail file.error(:changed) }
  }))
}

// A file in the folder of blanks that can't be used.
type BadBlank { file_name: Text, problem: Text }

BadBlank is Shown {
  fn text(self) -> Text { "the blank {@file_name}: {@problem}" }
}

fn blank_names(folder: Path) -> List<Text> {
  io.list_names(folder).filter_map(file_name => "{try file_name.strip_suffix(".pbm")}")
}

fn load_blank(folder: Path, name: Str) -> Blank {
  print = read_picture("{folder}/{name}.pbm") catch pbm.Invalid(e) {
    fail BadBlank { file_name: "{name}.pbm", problem: "{e}" }
  }

  Blank(name, print)
}

fn load_blanks(folder: Path) -> List<Blank> {
  cores.map(blank_names(folder), name => load_blank(folder, name))
}

// A missing list of boxes is an error, since taking it for an empty one would lose answers. So is
// a blank that would be skipped, since its pages could be stored over another edition.
fn load_forms(folder: Path, tolerance: Tolerance) -> List<Form> {
  for file_name in io.list_names(folder) {
    if file_name.lower_ascii().ends_with(".pbm") and not file_name.ends_with(".pbm") {
      fail BadBlank { file_name, problem: "its name has to end in .pbm, with no capitals" }
    }
  }

  cores.map(blank_names(folder), name => {
    loaded = load_blank(folder, name)
    list = io.read_text("{folder}/{name}.boxes")
    boxes = answer_boxes.parse(list, loaded.print.width, loaded.print.height) catch e {
      fail BadBlank { file_name: "{name}.boxes", problem: "{e}" }
    }

    Form(loaded, kept_areas.find(loaded.print.unpack(), boxes, tolerance))
  })
}
