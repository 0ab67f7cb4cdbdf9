// A small office for tests: its forms, and filled-in scans whose truth is known.
import random
import ./answer_boxes { AnswerBox }
import ./bitmap { Bitmap }
import ./blank { Blank }
import ./kept_areas
import ./marks { Tolerance }
import ./recognition { Form }
import ./samples/canvas { Paper }
import ./samples/filling
import ./samples/office { Edition }
import ./samples/scanner { Scanner }

pub const paper = Paper { width: 300, height: 360, scale: 2 }

// Loads a form as the commands do, so it keeps its shading and the room around unframed boxes.
pub fn loaded_form(name: Str, print: Bitmap, boxes: [AnswerBox], tolerance: Tolerance = 2) -> Form {
  Form(Blank(name, print), kept_areas.find(print, boxes, tolerance))
}

// This one keeps just its answer boxes.
pub fn form_of(edition: Edition) -> Form {
  drawn = edition.draw(paper)
  Form(Blank(edition.name(), drawn.sheet.picture()), drawn.boxes())
}

// These are p1-2026, p2-2026, p3-2026 and p1-2028.
pub const editions: List<Edition> = office.editions(3)

pub fn all_forms() -> List<Form> { editions.map(edition => form_of(edition)) }

pub fn filled_scan(edition: Edition, machine: Scanner, seed: Int) -> Bitmap {
  var rng = random.new(seed)
  drawn = edition.draw(paper)
  ink = filling.fill_in(drawn, edit rng)
  machine.scan(
    ink.width,
    ink.height,
    edit rng,
    (x, y) => ink.is_ink(x, y) or drawn.sheet.is_ink(x, y),
  )
}

pub fn scanner_for(seed: Int) -> Scanner {
  var rng = random.new(seed)
  scanner.random_scanner(edit rng, paper.height * paper.scale)
}

pub fn scan_of(sheet: Bitmap, machine: Scanner) -> Bitmap {
  var rng = random.new(0)
  machine.scan(sheet.width, sheet.height, edit rng, (x, y) => sheet.is_ink(x, y))
}

// Where the scanner really puts what's on a sheet, which is its scan without the noise.
pub fn truly_placed(sheet: Bitmap, machine: Scanner) -> Bitmap {
  scan_of(sheet, Scanner { ..machine, roughness: 0.0, speck_chance: 0.0 })
}
