// These tests run the real main on a simulated machine. So do those in commands/, which share the
// helpers here.
import server/scenarios { CommandResult, read_file_bytes, run_command, write_file }
import ./pictures { is_around, is_in, is_sheet }

const letter = "P4\n8 2\nhi"

// The answer box is ruled off in the top left corner.
fn is_frame(x: Int, y: Int) -> Bool {
  10 <= x < 90 and (y == 10 or y == 40)
    or 10 <= y <= 40 and (x == 10 or x == 89)
    or 10 <= x < 40 and y == 19
    or 10 <= y < 20 and x == 39
}

fn picture(is_ink: fn(Int, Int) -> Bool) -> Text {
  var text = "P1 100 50\n"
  for y in 0..50 {
    for x in 0..100 {
      text.push(if is_ink(x, y) { '1' } else { '0' })
    }
  }

  text
}

// The frame is shifted by (3, 2). It has a speck on its edge inside the answer box, a speck in the
// open, and maybe one on its edge outside the box.
fn filled_frame(has_noise: Bool) -> Text {
  picture(
    (x, y) => is_frame(x - 3, y - 2)
      or (x, y) == (20, 13)
      or (x, y) == (60, 27)
      or has_noise and (x, y) == (80, 43)
  )
}

fn with_office(scene: fn()) {
  scenarios.run(
    main,
    autostart: false,
    files: [
      ("blanks/frame.pbm", picture(is_frame)),
      ("blanks/frame.boxes", "11 11 28 8\n"),
      ("a/letter.pbm", letter),
      ("b/letter.pbm", "P4\n8 2\nho"),
    ],
    scene,
  )
}

fn with_stored_letters(scene: fn()) {
  with_office(() => {
    for folder in ["a", "b"] {
      expect run_command("encode -b blanks -o {folder} {folder}/letter.pbm").exit_code == 0
    }

    scene()
  })
}

fn is_claim(x: Int, y: Int) -> Bool {
  [(8, 8, 44, 6), (8, 14, 4, 16), (72, 60, 3, 58)].any(
    bar => is_in(x, y, bar.0, bar.1, bar.2, bar.3)
  )
    or [(26, 26, 60, 16), (10, 58, 20, 20), (10, 98, 48, 18)].any(
      box => is_around(x, y, box.0, box.1, box.2, box.3)
    )
}

fn is_filled_claim(x: Int, y: Int) -> Bool {
  is_claim(x, y)
    or is_in(x, y, 48, 28, 2, 11)
    or is_in(x, y, 34, 32, 30, 2)
    or is_in(x, y, 16, 66, 9, 2)
}

fn write_page(name: Str, turn: Turn, is_ink: fn(Int, Int) -> Bool) {
  write_file("{name}.pbm", pbm.format(turning.turned(Bitmap.by_pixels(96, 128, is_ink), turn)))
}

// Writes the blank, and a scan of it in each turn and in a mirror.
fn write_claims(prefix: Str) {
  write_page("forms/claim", :upright, is_claim)
  write_file("forms/claim.boxes", "26 26 60 16\n10 58 20 20\n10 98 48 18\n")
  for i, name in ["up", "right", "down", "left"] {
    write_page("{prefix}{name}", Turn.all[i], is_filled_claim)
  }

  write_page("{prefix}mirror", :upright, (x, y) => is_filled_claim(95 - x, y))
}

test "a page that's stored whole comes back byte for byte" with scenarios {
  with_office(() => {
    expect run_command("encode -b blanks -o stored a/letter.pbm")
      == CommandResult { stdout: "a/letter.pbm: stored whole, 21 bytes\n" }
    expect run_command("decode -b blanks -o back stored/letter.marks")
      == CommandResult { stdout: "stored/letter.marks: rebuilt\n" }
    expect read_file_bytes("back/letter.pbm") == letter.bytes
  })
}

test "a form comes back without its noise, unless the tolerance is 0" with scenarios {
  with_office(() => {
    tolerance = each(0, 2)
    write_file("form.pbm", filled_frame(true))
    result = run_command("encode -b blanks -o . -t {tolerance} form.pbm")
    size = (read_file_bytes("form.marks") else []).size
    expect result == CommandResult { stdout: "form.pbm: stored over frame, {size} bytes\n" }
    expect run_command("decode -b blanks -o back form.marks").exit_code == 0
    expect read_file_bytes("back/form.pbm") == pbm.format(pbm.parse(filled_frame(tolerance == 0)))
  })
}

test "a turned form is reported, and rebuilt as it was scanned or upright" with scenarios {
  with_office(() => {
    turn = each(Turn.quarter, :half, :three_quarters)
    clean = pbm.parse(filled_frame(false))
    write_file("form.pbm", pbm.format(turning.turned(pbm.parse(filled_frame(true)), turn)))
    expect run_command("identify -b blanks form.pbm")
      == CommandResult { stdout: "form.pbm: frame, turned {turn.degrees}\n" }
    result = run_command("encode -b blanks -o . form.pbm")
    size = (read_file_bytes("form.marks") else []).size
    expect result == CommandResult {
      stdout: "form.pbm: stored over frame, turned {turn.degrees}, {size} bytes\n",
    }

    for options in ["-o back", "--upright -o up"] {
      expect run_command("decode -b blanks {options} form.marks")
        == CommandResult { stdout: "form.marks: rebuilt\n" }
    }

    expect read_file_bytes("back/form.pbm") == pbm.format(turning.turned(clean, turn))
    expect read_file_bytes("up/form.pbm") == pbm.format(clean)
  })
}

test "a page that's stored whole stays as it was scanned, even with --upright" with scenarios {
  with_stored_letters(() => {
    expect run_command("decode --upright -b blanks -o . a/letter.marks").exit_code == 0
    expect read_file_bytes("letter.pbm") == letter.bytes
  })
}

test "a claim is identified in each turn but not in a mirror, and is stored as before"
    with scenarios {
  with_office(() => {
    write_claims("")
    expect run_command("identify -b forms up.pbm right.pbm down.pbm left.pbm mirror.pbm")
      == CommandResult {
        stdout: "up.pbm: claim\nright.pbm: claim, turned 90\ndown.pbm: claim, turned 180\nleft.pbm: claim, turned 270\nmirror.pbm: no blank\n",
      }

    expect run_command("encode -b forms -o stored up.pbm mirror.pbm") == CommandResult {
      stdout: "up.pbm: stored over claim, 93 bytes\nmirror.pbm: stored whole, 81 bytes\n",
    }

    expect run_command("decode --upright -b forms -o rebuilt stored/up.marks stored/mirror.marks")
      == CommandResult { stdout: "stored/up.marks: rebuilt\nstored/mirror.marks: rebuilt\n" }
  })
}

// Writes the claims, and three scans that have one name. Two have a speck on the print, and one of
// those is in a box.
fn write_specks() {
  write_claims("")
  write_page("clean/page", :upright, is_filled_claim)
  write_page("speck/page", :upright, (x, y) => is_filled_claim(x, y) or (x, y) == (75, 100))
  write_page("boxed/page", :upright, (x, y) => is_filled_claim(x, y) or (x, y) == (30, 98))
}

test "a speck on the print is noise, unless the tolerance is 0 or it's in a box" with scenarios {
  with_office(() => {
    write_specks()
    command = "encode -b forms -o stored"
    same = "page.pbm: stored over claim, 93 bytes\n"
    different = "page.pbm: \"stored/page.marks\": it already exists\n"
    expect run_command("{command} clean/page.pbm speck/page.pbm")
      == CommandResult { stdout: "clean/{same}speck/{same}" }
    expect run_command("{command} --tolerance 0 clean/page.pbm speck/page.pbm") == CommandResult {
      exit_code: 1,
      stdout: "clean/{same}",
      stderr: "dropout: speck/{different}",
    }

    expect run_command("{command} boxed/page.pbm speck/page.pbm") == CommandResult {
      exit_code: 1,
      stdout: "speck/{same}",
      stderr: "dropout: boxed/{different}",
    }
  })
}

test "a claim is rebuilt over its renamed blank, but not over a reprinted one" with scenarios {
  with_office(() => {
    write_claims("")
    write_page("reprinted/claim", :upright, (x, y) => is_claim(x, y) or (x, y) == (0, 0))
    write_page("renamed/old", :upright, is_claim)
    write_file("memo.marks", "This is not a stored page.\n")
    expect run_command("encode -b forms -o . up.pbm").exit_code == 0
    expect run_command("decode -b reprinted -o rebuilt up.marks") == CommandResult {
      exit_code: 1,
      stderr: "dropout: up.marks: it was stored with a different edition of the blank claim\n",
    }

    expect run_command("decode -b renamed -o rebuilt memo.marks up.marks") == CommandResult {
      exit_code: 1,
      stdout: "up.marks: rebuilt\n",
      stderr: "dropout: memo.marks: it isn't a stored page\n",
    }
  })
}

test "identify tells a sheet from one with a tab, in any turn" with scenarios {
  with_office(() => {
    for name in ["sheet", "tab"] {
      write_file("forms/{name}.boxes", "12 16 72 26\n12 86 72 26\n")
    }

    write_page("forms/sheet", :upright, is_sheet)
    write_page("sideways", :quarter, is_sheet)
    for (name, turn) in [("forms/tab", Turn.upright), ("up", Turn.upright), ("down", Turn.half)] {
      write_page(name, turn, (x, y) => is_sheet(x, y) or is_in(x, y, 12, 51, 10, 5))
    }

    expect run_command("identify -b forms sideways.pbm down.pbm up.pbm") == CommandResult {
      stdout: "sideways.pbm: sheet, turned 90\ndown.pbm: tab, turned 180\nup.pbm: tab\n",
    }
  })
}

test "identify fails as encode does, but not for want of a blank" with scenarios {
  with_office(() => {
    write_file("form.pbm", filled_frame(true))
    write_file("cut.pbm", "P1\n4 4\n0110\n")
    expect run_command("identify -b blanks a/letter.pbm")
      == CommandResult { stdout: "a/letter.pbm: no blank\n" }
    expect run_command("identify -b blanks form.pbm cut.pbm a/letter.pbm") == CommandResult {
      exit_code: 1,
      stdout: "form.pbm: frame\na/letter.pbm: no blank\n",
      stderr: "dropout: cut.pbm: the picture is cut short\n",
    }

    write_file("blanks/new.pbm", letter)
    expect run_command("identify -b blanks form.pbm") == CommandResult {
      exit_code: 2,
      stderr: "dropout: \"blanks/new.boxes\": no such file or folder\n",
    }
  })
}

test "decoding with a different edition is refused, and writes nothing" with scenarios {
  with_office(() => {
    write_file("form.pbm", filled_frame(true))
    expect run_command("encode -b blanks -o . form.pbm").exit_code == 0
    write_file("blanks/frame.pbm", picture((x, y) => is_frame(x, y) or (x, y) == (0, 0)))
    expect run_command("decode -b blanks -o back form.marks") == CommandResult {
      exit_code: 1,
      stderr: "dropout: form.marks: it was stored with a different edition of the blank frame\n",
    }

    expect read_file_bytes("back/form.pbm") is none
  })
}
