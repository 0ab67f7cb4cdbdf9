// A made-up pension office: its blanks, and the scans of its post.
import random
import ../bitmap { Bitmap }
import ./canvas { Paper }
import ./filling
import ./forms { Form }
import ./scanner { Scanner }

pub data Edition { number: Int, year: Int }

pub fn Edition.name(self) -> Text { "p{@number}-{@year}" }

pub fn Edition.draw(self, paper: Paper) -> Form { forms.draw(paper, @number, @year) }

// Form 1 has two editions.
pub fn editions(form_count: Int) -> List<Edition> {
  List.filled_by(form_count, i => Edition { number: i + 1, year: 2026 })
    + [Edition { number: 1, year: 2028 }]
}

// Returns the scan of one page of post, and a name that says what it is. The pages go through the
// editions in turn, and then there's a handwritten letter.
pub fn post(
  paper: Paper,
  editions: [Edition],
  page_number: Int,
  percent: F64 = 100.0,
) -> (Text, Bitmap) {
  var rng = random.new(page_number)
  prefix = page_number.zero_pad(4)
  machine = Scanner { ..scanner.random_scanner(edit rng, paper.height * paper.scale), percent }
  edition = editions.get((page_number - 1) % (editions.size + 1)) else {
    ink = filling.letter(paper, edit rng)
    return (
      "{prefix}-letter",
      machine.scan(ink.width, ink.height, edit rng, (x, y) => ink.is_ink(x, y)),
    )
  }

  form = edition.draw(paper)
  ink = filling.fill_in(form, edit rng)
  scan = machine.scan(
    ink.width,
    ink.height,
    edit rng,
    (x, y) => ink.is_ink(x, y) or form.sheet.is_ink(x, y),
  )
  ("{prefix}-{edition.name()}", scan)
}
