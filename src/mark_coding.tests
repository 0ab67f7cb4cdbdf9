import ./pictures { Height, Speckle, Width, column_of }
import ./plain/mark_coding as plain

fn encode(marks: Bitmap, print: Bitmap) -> List<u8> {
  var encoder = Encoder.new()
  for column in 0..print.columns() {
    (marks_left, print_left) = (column_of(marks, column - 1), column_of(print, column - 1))
    (marks_here, print_here) = (column_of(marks, column), column_of(print, column))
    add_column(edit encoder, Layers {
      marks_left,
      marks: marks_here,
      print_left,
      print: print_here,
    })
  }

  encoder.finish()
}

fn decoded(input: [u8], print: Bitmap) -> Bitmap? {
  unmoved = List.filled(placement.strips_for(print.height), placement.shift_by(0, 0))
  file = try decode(input, print.width, print.height, print, unmoved)
  page = pbm.parse(file) catch _ { panic("it isn't PBM") }
  expect pbm.format(page) == file
  page.xor(print)
}

test "marks come back exactly, over any print" (
  marks: Speckle,
  print: Speckle,
  width: Width,
  height: Height,
) {
  under = print.picture(width, height)
  over = marks.picture(width, height)
  expect decoded(encode(over, under), under) == over
}

test "no marks take almost no room" {
  white = Bitmap.white(2480, 3508)
  expect encode(white, white).size < 12
}

test "input that's cut short is refused" {
  print = Speckle { density: :light, seed: 1 }.picture(:three_words, 40)
  input = encode(Speckle { density: :light, seed: 2 }.picture(:three_words, 40), print)
  expect decoded(input[..each(0, 3, input.size - 1)], print) is none
}

test "bytes that no encoder wrote don't crash the decoder" (
  input: List<u8>,
  print: Speckle,
  width: Width,
) {
  marks = decoded(input, print.picture(width, 40))
  expect marks is none or marks?.width == width.pixels
}

test "marks are written as the plain version writes them" (
  marks: Speckle,
  print: Speckle,
  width: Width,
  height: Height,
) {
  (under, over) = (print.picture(width, height), marks.picture(width, height))
  expect encode(over, under) == plain.encode(over, under)
}

// No encoder says that a word is marked and then marks none of it, but other bytes can.
test "any bytes are read as the plain version reads them" (
  noise: Speckle,
  print: Speckle,
  width: Width,
) {
  under = print.picture(width, 5)
  input = noise.picture(:a_word, 12).words.flat_map(word => word.be_bytes().list())
  for size in 0..=input.size {
    expect decoded(input[..size], under) == plain.decode(input[..size], under)
  }
}
