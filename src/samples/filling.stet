// Makes up what people put on forms: handwriting, a signature and a stamp.
import math { tau }
import random { Rng }
import ./canvas { Canvas, Paper, letter_width }
import ./forms { Form }

// Returns just the ink that's added to the form.
pub fn fill_in(form: Form, edit rng: Rng) -> Canvas {
  var ink = Canvas.new(form.paper)
  for field in form.fields {
    if rng.chance(0.35) { continue }
    length = max(field.width * rng.between(30, 90) / 100, 8)
    write(edit ink, edit rng, field.left + 3, field.top + min(field.height / 2, 13), length, 6.0)
  }

  write(edit ink, edit rng, forms.margin + 10, form.signature_top + 14, form.paper.width / 4, 14.0)
  stamp(edit ink, edit rng, form.paper)
  ink
}

// Returns a sheet that isn't a form.
pub fn letter(paper: Paper, edit rng: Rng) -> Canvas {
  var ink = Canvas.new(paper)
  for middle in 60..paper.height - 60 by 30 {
    write(edit ink, edit rng, 50, middle, (paper.width - 100) * rng.between(60, 100) / 100, 7.0)
  }

  ink
}

// Loops of random heights pass for joined-up writing. The tall ones stray out of their box.
fn write(edit ink: Canvas, edit rng: Rng, left: Int, middle: Int, length: Int, size: F64) {
  var x = F64(left)
  while x < F64(left + length) - size {
    advance = size * (0.7 + 0.8 * rng.float())
    height = size * if rng.chance(0.2) { 1.7 } else { 0.4 + 0.5 * rng.float() }
    curl = size * 0.45 * rng.float()
    is_space = x > F64(left) and rng.chance(0.15)
    for step in 0..if is_space { 0 } else { 150 } {
      part = F64(step) / 150.0
      rise = height * (1.0 - (part * tau).cos()) * 0.7
      ink.dot(
        x + advance * part + curl * (part * tau).sin() + 0.25 * rise,
        F64(middle) + size * 0.7 - rise,
        0.75,
      )
    }

    x += advance
  }
}

// A round stamp, at any angle, which may land on the print.
fn stamp(edit ink: Canvas, edit rng: Rng, paper: Paper) {
  x = F64(rng.between(70, paper.width - 70))
  y = F64(rng.between(70, paper.height - 70))
  for step in 0..900 {
    angle = F64(step) / 900.0 * tau
    for radius in [50.0, 55.0] {
      ink.dot(x + radius * angle.cos(), y + radius * angle.sin(), 0.9)
    }
  }

  tilt = rng.float() * 2.0 - 1.0
  text = "RECEIVED"
  canvas.each_dot(text, (column, row) => {
    (across, down) = (1.8 * F64(column - text.size * letter_width / 2), 1.8 * F64(row - 3))
    ink.dot(
      x + across * tilt.cos() - down * tilt.sin(),
      y + across * tilt.sin() + down * tilt.cos(),
      1.2,
    )
  })
}
