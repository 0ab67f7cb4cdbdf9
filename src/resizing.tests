import ./pictures { Height, Speckle, Width, drawn }
import ./plain/resizing as plain

test "print moves toward the middle, or away from it and off the sheet" {
  picture = drawn(["#..................##..................#"])
  expect resized(picture, 9000) == drawn(["..#................##................#.."])
  expect resized(picture, 10_500) == drawn(["...................##..................."])
}

test "a picture is resized as it is a pixel at a time" (
  ink: Speckle,
  width: Width,
  height: Height,
  size: PrintSize,
) {
  picture = ink.picture(width, height)
  expect resized(picture, size) == plain.resized(picture, size)
}

test "a box is rounded outward, and stays on the sheet" {
  (inner, corner) = (
    AnswerBox { left: 15, top: 100, width: 70, height: 50 },
    AnswerBox { left: 0, top: 198, width: 2, height: 2 },
  )
  expect boxes([inner], 100, 200, 9000) == [AnswerBox { left: 18, top: 100, width: 64, height: 45 }]
  expect boxes([corner], 100, 200, 10_500) == [AnswerBox { left: 0, top: 199, width: 1, height: 1 }]
}

test percent {
  9449   => 94
  9450   => 95
  9950   => 100
  10_049 => 100
}
