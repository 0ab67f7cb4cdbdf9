import server/scenarios { CommandResult, read_file_bytes, run_command, write_file }
import ../pictures { Screen, has_ink_near, is_in }

test "a blank that can't be used stops the run before any page" with scenarios {
  with_office(() => {
    (name, contents, message) = each(
      ("new.pbm", "P4 8", "the blank new.pbm: the picture is cut short"),
      ("new.pbm", letter, "\"blanks/new.boxes\": no such file or folder"),
      (
        "frame.boxes",
        "1 2 3",
        "the blank frame.boxes: line 1 isn't the left, top, width and height of a box that's inside the blank",
      ),
    )

    write_file("blanks/{name}", contents)
    expect run_command("encode -b blanks -o . a/letter.pbm")
      == CommandResult { exit_code: 2, stderr: "dropout: {message}\n" }
  })
}

test "a box that runs off its blank stops identify" with scenarios {
  with_office(() => {
    write_claims("")
    write_file("forms/claim.boxes", "26 26 60 16\n90 58 7 20\n")
    expect run_command("identify -b forms up.pbm") == CommandResult {
      exit_code: 2,
      stderr: "dropout: the blank claim.boxes: line 2 isn't the left, top, width and height of a box that's inside the blank\n",
    }
  })
}

test "a blank that ends in .PBM stops encode and identify" with scenarios {
  with_office(() => {
    write_file("blanks/new.PBM", letter)
    write_file("blanks/new.boxes", "")
    expect run_command("{each("encode -o .", "identify")} -b blanks a/letter.pbm")
      == CommandResult {
        exit_code: 2,
        stderr: "dropout: the blank new.PBM: its name has to end in .pbm, with no capitals\n",
      }

    expect read_file_bytes("letter.marks") is none
  })
}

test "however a blank's name is spelled, it's used or it stops the run, but never stops decode"
    with scenarios {
  with_office(() => {
    write_file("form.pbm", picture(is_frame))
    expect run_command("encode -b blanks -o stored form.pbm").exit_code == 0

    stem = each("new", "NEW", "a.PBM", "a.pbm", "")
    ending = ".{each("p", "P")}{each("b", "B")}{each("m", "M")}"
    write_file("blanks/{stem}{ending}", picture(is_claim))
    write_file("blanks/{stem}.boxes", "")
    write_file("claim.pbm", picture(is_claim))
    result = run_command("{each("encode -o .", "identify")} -b blanks claim.pbm form.pbm")
    if ending == ".pbm" {
      expect result.exit_code == 0 and not result.stdout.contains("whole")
      expect not result.stdout.contains("no blank")
    } else {
      expect result.exit_code == 2 and result.stdout == ""
      expect result.stderr.contains("{stem}{ending}") and read_file_bytes("form.marks") is none
    }

    expect run_command("decode -b blanks -o back stored/form.marks")
      == CommandResult { stdout: "stored/form.marks: rebuilt\n" }
  })
}

fn is_stamp(x: Int, y: Int) -> Bool {
  distance = ((x - 120) * (x - 120) + (y - 120) * (y - 120)).isqrt()
  30 <= distance < 33
}

// Stamps a form's shaded panel, which is no answer box, and counts the stamp's pixels that don't
// come back.
fn lost_from_stamp(shading: Screen, tolerance: Tolerance) -> Int {
  print =
    Bitmap.by_pixels(240, 240, (x, y) => { is_in(x, y, 20, 20, 200, 200) and shading.is_ink(x, y) })

  stamp = Bitmap.by_pixels(240, 240, is_stamp)
  scan = Bitmap.by_pixels(240, 240, (x, y) => print.is_ink(x, y) or stamp.is_ink(x, y))
  write_file("shaded/panel.pbm", pbm.format(print))
  write_file("shaded/panel.boxes", "")
  write_file("stamped.pbm", pbm.format(scan))
  expect run_command("encode -b shaded -o . -t {tolerance} stamped.pbm").exit_code == 0
  expect run_command("decode -b shaded -o back stamped.marks").exit_code == 0
  stamp.without(pbm.parse(read_file_bytes("back/stamped.pbm") else [])).ink()
}

test "a stamp on a shaded panel is kept" with scenarios {
  shading = Screen { across: 4, down: 2, dot_width: 1, dot_height: 1, stagger: 2 }
  with_office(() => { expect lost_from_stamp(shading, 2) == 0 })
}

// The widest of these takes in all of the paper in any shading.
type ModestTolerance = Int where 0 <= it <= 8

// Between coarse dots or lines, the parts of a stamp that run along them hug the print, as they
// would along any line. The stamp has 596 pixels.
test "a stamp is kept on any shading" (shading: Screen, tolerance: ModestTolerance) with scenarios {
  patch = Bitmap.by_pixels(80, 80, (x, y) => shading.is_ink(x, y))
  is_fine =
    Bitmap.by_pixels(64, 64, (x, y) => not has_ink_near(patch, x + 8, y + 8, tolerance)).ink() == 0
  with_office(() => {
    expect lost_from_stamp(shading, tolerance) <= if is_fine { 0 } else { 596 / 6 }
  })
}
