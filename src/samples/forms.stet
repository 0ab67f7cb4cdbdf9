// Makes up blank forms. A form's number decides its layout, and its editions differ only in the
// year.
import random { Rng }
import ../answer_boxes { AnswerBox }
import ./canvas { Canvas, Paper, letter_width }

pub data Form { paper: Paper, sheet: Canvas, fields: List<Field>, signature_top: Int }

// A place to write, in points.
pub data Field { left: Int, top: Int, width: Int, height: Int }

pub fn Form.boxes(self) -> List<AnswerBox> {
  scale = @paper.scale
  @fields.map(field => AnswerBox {
    left: field.left * scale,
    top: field.top * scale,
    width: field.width * scale,
    height: field.height * scale,
  })
}

pub const margin = 36

const titles: List<Text> = [
  "PENSION CLAIM", "CHANGE OF BANK", "PROOF OF LIFE", "WORK HISTORY", "NEW ADDRESS",
]

const labels: List<Text> = [
  "SURNAME", "GIVEN NAME", "BORN ON", "STREET", "TOWN", "EMPLOYER", "ACCOUNT", "AMOUNT", "SINCE",
]

const small_print = "THE CLAIMANT MUST TELL THIS OFFICE OF ANY CHANGE IN INCOME WITHIN 30 DAYS OR A PAYMENT MAY BE HELD UNDER SECTION 12"

pub fn draw(paper: Paper, number: Int, year: Int) -> Form {
  var rng = random.new(number)
  var form = Form { paper, sheet: Canvas.new(paper), fields: [], signature_top: paper.height - 60 }
  form.sheet.print(titles[number % titles.size], margin, margin, 3)
  form.sheet.print("FORM P{number} EDITION {year}", margin, margin + 27, 1)
  form.sheet.fill(margin, margin + 39, form.line_width(), 2)
  var top = margin + 52
  while top < form.signature_top - 90 {
    top += rng.between(8, 16) + match rng.below(7) {
      0 | 1 => form.add_paragraph(edit rng, top)
      2 => form.add_cells(edit rng, top, 14, rng.between(8, 20), 0)
      3 => form.add_cells(edit rng, top, 10, rng.between(3, 6), rng.between(20, 60))
      4 => form.add_boxes(edit rng, top, 1, rng.between(40, 70))
      else => form.add_boxes(edit rng, top, rng.between(1, 3), rng.between(20, 28))
    }
  }

  // This isn't an answer box, so a signature is only kept because it doesn't look like noise.
  form.sheet.fill(margin, form.signature_top + 20, form.line_width() / 2, 1)
  form.sheet.print("SIGNATURE", margin, form.signature_top + 24, 1)
  form
}

fn Form.line_width(self) -> Int { @paper.width - 2 * margin }

// Each of these returns the height that it used.

fn Form.add_paragraph(edit self, edit rng: Rng, top: Int) -> Int {
  words = small_print.words().list()
  lines = rng.between(2, 5)
  for line in 0..lines {
    var text = ""
    while (text.size + 9) * letter_width < @line_width() {
      text.add("{words[rng.below(words.size)]} ")
    }

    @sheet.print(text, margin, top + 11 * line, 1)
  }

  11 * lines
}

fn Form.add_boxes(edit self, edit rng: Rng, top: Int, count: Int, height: Int) -> Int {
  pitch = (@line_width() + 10) / count
  for i in 0..count {
    @sheet.print(labels[rng.below(labels.size)], margin + i * pitch, top, 1)
    @add_field(Field { left: margin + i * pitch, top: top + 11, width: pitch - 10, height })
  }

  height + 12
}

// Small squares, to tick or to take a letter each.
fn Form.add_cells(edit self, edit rng: Rng, top: Int, size: Int, count: Int, gap: Int) -> Int {
  @sheet.print(labels[rng.below(labels.size)], margin, top, 1)
  pitch = size + 1 + gap
  for i in 0..min(count, @line_width() / pitch) {
    @add_field(Field { left: margin + i * pitch, top: top + 11, width: size, height: size })
  }

  size + 12
}

fn Form.add_field(edit self, field: Field) {
  @sheet.frame(field.left, field.top, field.width, field.height)
  @fields.push(field)
}
