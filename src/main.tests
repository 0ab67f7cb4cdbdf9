// These tests run the real main on a simulated machine.
import file_details
import sim
import server/scenarios {
  CommandResult, check_all_or_nothing, check_concurrent, main_host, read_file_bytes, run_command,
  write_file,
}
import ./pictures { Screen, has_ink_near, is_around, is_in, is_sheet }

const letter = "P4\n8 2\nhi"

// The answer box is ruled off in the top left corner.
fn is_frame(x: Int, y: Int) -> Bool {
  10 <= x < 90 and (y == 10 or y == 40)
    or 10 <= y <= 40 and (x == 10 or x == 89)
    or 10 <= x < 40 and y == 19
    or 10 <= y < 20 and x == 39
}

fn picture(is_ink: fn(Int, Int) -> Bool) -> Text {
  var text = "P1 100 50\n"
  for y in 0..50 {
    for x in 0..100 {
      text.push(if is_ink(x, y) { '1' } else { '0' })
    }
  }

  text
}

// The frame is shifted by (3, 2). It has a speck on its edge inside the answer box, a speck in the
// open, and maybe one on its edge outside the box.
fn filled_frame(has_noise: Bool) -> Text {
  picture(
    (x, y) => is_frame(x - 3, y - 2)
      or (x, y) == (20, 13)
      or (x, y) == (60, 27)
      or has_noise and (x, y) == (80, 43)
  )
}

fn with_office(scene: fn()) {
  scenarios.run(
    main,
    autostart: false,
    files: [
      ("blanks/frame.pbm", picture(is_frame)),
      ("blanks/frame.boxes", "11 11 28 8\n"),
      ("a/letter.pbm", letter),
      ("b/letter.pbm", "P4\n8 2\nho"),
    ],
    scene,
  )
}

test "a page that's stored whole comes back byte for byte" with scenarios {
  with_office(() => {
    expect run_command("encode -b blanks -o stored a/letter.pbm")
      == CommandResult { stdout: "a/letter.pbm: stored whole, 21 bytes\n" }
    expect run_command("decode -b blanks -o back stored/letter.marks")
      == CommandResult { stdout: "stored/letter.marks: rebuilt\n" }
    expect read_file_bytes("back/letter.pbm") == letter.bytes
  })
}

test "a bad file is reported, and the others are still done" with scenarios {
  with_office(() => {
    write_file("torn.pbm", "P4\n8 2\nh")
    expect run_command("encode -b blanks -o stored torn.pbm gone.pbm a/letter.pbm")
      == CommandResult {
        exit_code: 1,
        stdout: "a/letter.pbm: stored whole, 21 bytes\n",
        stderr: "dropout: torn.pbm: the picture is cut short\ndropout: gone.pbm: \"gone.pbm\": no such file or folder\n",
      }

    write_file(
      "torn.marks",
      (read_file_bytes("stored/letter.marks") else panic("it was stored"))[..15],
    )
    expect run_command("decode -b blanks -o back torn.marks")
      == CommandResult { exit_code: 1, stderr: "dropout: torn.marks: it's damaged\n" }
    expect read_file_bytes("back/torn.pbm") is none
  })
}

test "a file's name can't add a line to the report, or send the terminal an escape" with scenarios {
  with_office(() => {
    write_file("a\nb\u{1b}.pbm", letter)
    expect run_command("encode -b blanks -o stored 'a\nb\u{1b}.pbm'")
      == CommandResult { stdout: "a\\x0ab\\x1b.pbm: stored whole, 21 bytes\n" }
  })
}

test "a run can be repeated, but it never replaces another page" with scenarios {
  with_office(() => {
    for _ in 0..2 {
      expect run_command("encode -b blanks -o stored a/letter.pbm").exit_code == 0
    }

    first = read_file_bytes("stored/letter.marks")
    expect run_command("encode -b blanks -o stored b/letter.pbm") == CommandResult {
      exit_code: 1,
      stderr: "dropout: b/letter.pbm: \"stored/letter.marks\": it already exists\n",
    }

    expect read_file_bytes("stored/letter.marks") == first
    expect run_command("decode -b blanks -o b stored/letter.marks").exit_code == 1
    expect read_file_bytes("b/letter.pbm") == "P4\n8 2\nho".bytes
  })
}

test "of two runs that want one name, only one gets it" with scenarios {
  with_office(
    () => check_concurrent(
      "encode -b blanks -o . a/letter.pbm",
      "encode -b blanks -o . b/letter.pbm",
    )
  )
}

test "whatever fails, a page is stored completely or not at all" with scenarios {
  with_office(() => check_all_or_nothing("encode -b blanks -o . a/letter.pbm"))
}

fn with_stored_letters(scene: fn()) {
  with_office(() => {
    for folder in ["a", "b"] {
      expect run_command("encode -b blanks -o {folder} {folder}/letter.pbm").exit_code == 0
    }

    scene()
  })
}

test "of two runs that rebuild one name, only one gets it, unless it's one page" with scenarios {
  other = each("a", "b")
  with_stored_letters(
    () => check_concurrent(
      "decode -b blanks -o . a/letter.marks",
      "decode -b blanks -o . {other}/letter.marks",
    )
  )
}

test "whatever fails, a page is rebuilt completely or not at all" with scenarios {
  with_stored_letters(() => check_all_or_nothing("decode -b blanks -o . a/letter.marks"))
}

test "a page that's rebuilt again counts as done, in one run or the next" with scenarios {
  with_stored_letters(() => {
    for _ in 0..2 {
      expect run_command("decode -b blanks -o . a/letter.marks a/letter.marks")
        == CommandResult { stdout: "a/letter.marks: rebuilt\n".repeat(2) }
    }

    expect read_file_bytes("letter.pbm") == letter.bytes
  })
}

test "a wrong command line exits with 2" with scenarios {
  with_office(() => {
    expect run_command(
      each(
        "",
        "encode -b blanks a/letter.pbm",
        "decode -b blanks -o back",
        "encode -b blanks -o out -t 33 a/letter.pbm",
        "identify -b blanks",
        "identify -b blanks --done done a/letter.pbm",
        "decode -b blanks -o back --done done a/letter.marks",
        "sample -o out --done done",
        "sample -o out --turn 45",
        "sample -o out --turn 360",
        "sample -o out --size 89",
        "sample -o out --size 106",
        "sample -o out --size 94.5",
      )
    ).exit_code == 2
  })
}

test "a form comes back without its noise, unless the tolerance is 0" with scenarios {
  with_office(() => {
    tolerance = each(0, 2)
    write_file("form.pbm", filled_frame(true))
    result = run_command("encode -b blanks -o . -t {tolerance} form.pbm")
    size = (read_file_bytes("form.marks") else []).size
    expect result == CommandResult { stdout: "form.pbm: stored over frame, {size} bytes\n" }
    expect run_command("decode -b blanks -o back form.marks").exit_code == 0
    expect read_file_bytes("back/form.pbm") == pbm.format(pbm.parse(filled_frame(tolerance == 0)))
  })
}

test "a turned form is reported, and rebuilt as it was scanned or upright" with scenarios {
  with_office(() => {
    turn = each(Turn.quarter, :half, :three_quarters)
    clean = pbm.parse(filled_frame(false))
    write_file("form.pbm", pbm.format(turning.turned(pbm.parse(filled_frame(true)), turn)))
    expect run_command("identify -b blanks form.pbm")
      == CommandResult { stdout: "form.pbm: frame, turned {turn.degrees}\n" }
    result = run_command("encode -b blanks -o . form.pbm")
    size = (read_file_bytes("form.marks") else []).size
    expect result == CommandResult {
      stdout: "form.pbm: stored over frame, turned {turn.degrees}, {size} bytes\n",
    }

    for options in ["-o back", "--upright -o up"] {
      expect run_command("decode -b blanks {options} form.marks")
        == CommandResult { stdout: "form.marks: rebuilt\n" }
    }

    expect read_file_bytes("back/form.pbm") == pbm.format(turning.turned(clean, turn))
    expect read_file_bytes("up/form.pbm") == pbm.format(clean)
  })
}

test "a page that's stored whole stays as it was scanned, even with --upright" with scenarios {
  with_stored_letters(() => {
    expect run_command("decode --upright -b blanks -o . a/letter.marks").exit_code == 0
    expect read_file_bytes("letter.pbm") == letter.bytes
  })
}

fn is_claim(x: Int, y: Int) -> Bool {
  [(8, 8, 44, 6), (8, 14, 4, 16), (72, 60, 3, 58)].any(
    bar => is_in(x, y, bar.0, bar.1, bar.2, bar.3)
  )
    or [(26, 26, 60, 16), (10, 58, 20, 20), (10, 98, 48, 18)].any(
      box => is_around(x, y, box.0, box.1, box.2, box.3)
    )
}

fn is_filled_claim(x: Int, y: Int) -> Bool {
  is_claim(x, y)
    or is_in(x, y, 48, 28, 2, 11)
    or is_in(x, y, 34, 32, 30, 2)
    or is_in(x, y, 16, 66, 9, 2)
}

fn write_page(name: Str, turn: Turn, is_ink: fn(Int, Int) -> Bool) {
  write_file("{name}.pbm", pbm.format(turning.turned(Bitmap.by_pixels(96, 128, is_ink), turn)))
}

// Writes the blank, and a scan of it in each turn and in a mirror.
fn write_claims(prefix: Str) {
  write_page("forms/claim", :upright, is_claim)
  write_file("forms/claim.boxes", "26 26 60 16\n10 58 20 20\n10 98 48 18\n")
  for i, name in ["up", "right", "down", "left"] {
    write_page("{prefix}{name}", Turn.all[i], is_filled_claim)
  }

  write_page("{prefix}mirror", :upright, (x, y) => is_filled_claim(95 - x, y))
}

test "a claim is identified in each turn but not in a mirror, and is stored as before"
    with scenarios {
  with_office(() => {
    write_claims("")
    expect run_command("identify -b forms up.pbm right.pbm down.pbm left.pbm mirror.pbm")
      == CommandResult {
        stdout: "up.pbm: claim\nright.pbm: claim, turned 90\ndown.pbm: claim, turned 180\nleft.pbm: claim, turned 270\nmirror.pbm: no blank\n",
      }

    expect run_command("encode -b forms -o stored up.pbm mirror.pbm") == CommandResult {
      stdout: "up.pbm: stored over claim, 93 bytes\nmirror.pbm: stored whole, 81 bytes\n",
    }

    expect run_command("decode --upright -b forms -o rebuilt stored/up.marks stored/mirror.marks")
      == CommandResult { stdout: "stored/up.marks: rebuilt\nstored/mirror.marks: rebuilt\n" }
  })
}

// Writes the claims, and three scans that have one name. Two have a speck on the print, and one of
// those is in a box.
fn write_specks() {
  write_claims("")
  write_page("clean/page", :upright, is_filled_claim)
  write_page("speck/page", :upright, (x, y) => is_filled_claim(x, y) or (x, y) == (75, 100))
  write_page("boxed/page", :upright, (x, y) => is_filled_claim(x, y) or (x, y) == (30, 98))
}

test "a speck on the print is noise, unless the tolerance is 0 or it's in a box" with scenarios {
  with_office(() => {
    write_specks()
    command = "encode -b forms -o stored"
    same = "page.pbm: stored over claim, 93 bytes\n"
    different = "page.pbm: \"stored/page.marks\": it already exists\n"
    expect run_command("{command} clean/page.pbm speck/page.pbm")
      == CommandResult { stdout: "clean/{same}speck/{same}" }
    expect run_command("{command} --tolerance 0 clean/page.pbm speck/page.pbm") == CommandResult {
      exit_code: 1,
      stdout: "clean/{same}",
      stderr: "dropout: speck/{different}",
    }

    expect run_command("{command} boxed/page.pbm speck/page.pbm") == CommandResult {
      exit_code: 1,
      stdout: "speck/{same}",
      stderr: "dropout: boxed/{different}",
    }
  })
}

test "a claim is rebuilt over its renamed blank, but not over a reprinted one" with scenarios {
  with_office(() => {
    write_claims("")
    write_page("reprinted/claim", :upright, (x, y) => is_claim(x, y) or (x, y) == (0, 0))
    write_page("renamed/old", :upright, is_claim)
    write_file("memo.marks", "This is not a stored page.\n")
    expect run_command("encode -b forms -o . up.pbm").exit_code == 0
    expect run_command("decode -b reprinted -o rebuilt up.marks") == CommandResult {
      exit_code: 1,
      stderr: "dropout: up.marks: it was stored with a different edition of the blank claim\n",
    }

    expect run_command("decode -b renamed -o rebuilt memo.marks up.marks") == CommandResult {
      exit_code: 1,
      stdout: "up.marks: rebuilt\n",
      stderr: "dropout: memo.marks: it isn't a stored page\n",
    }
  })
}

test "a tolerance of over 32 is refused by name" with scenarios {
  with_office(() => {
    result = run_command("encode -b blanks -o stored --tolerance 33 a/letter.pbm")
    expect result.exit_code == 2 and result.stdout == "" and result.stderr.contains("tolerance")
  })
}

test "a box that runs off its blank stops identify" with scenarios {
  with_office(() => {
    write_claims("")
    write_file("forms/claim.boxes", "26 26 60 16\n90 58 7 20\n")
    expect run_command("identify -b forms up.pbm") == CommandResult {
      exit_code: 2,
      stderr: "dropout: the blank claim.boxes: line 2 isn't the left, top, width and height of a box that's inside the blank\n",
    }
  })
}

test "identify tells a sheet from one with a tab, in any turn" with scenarios {
  with_office(() => {
    for name in ["sheet", "tab"] {
      write_file("forms/{name}.boxes", "12 16 72 26\n12 86 72 26\n")
    }

    write_page("forms/sheet", :upright, is_sheet)
    write_page("sideways", :quarter, is_sheet)
    for (name, turn) in [("forms/tab", Turn.upright), ("up", Turn.upright), ("down", Turn.half)] {
      write_page(name, turn, (x, y) => is_sheet(x, y) or is_in(x, y, 12, 51, 10, 5))
    }

    expect run_command("identify -b forms sideways.pbm down.pbm up.pbm") == CommandResult {
      stdout: "sideways.pbm: sheet, turned 90\ndown.pbm: tab, turned 180\nup.pbm: tab\n",
    }
  })
}

test "identify fails as encode does, but not for want of a blank" with scenarios {
  with_office(() => {
    write_file("form.pbm", filled_frame(true))
    write_file("cut.pbm", "P1\n4 4\n0110\n")
    expect run_command("identify -b blanks a/letter.pbm")
      == CommandResult { stdout: "a/letter.pbm: no blank\n" }
    expect run_command("identify -b blanks form.pbm cut.pbm a/letter.pbm") == CommandResult {
      exit_code: 1,
      stdout: "form.pbm: frame\na/letter.pbm: no blank\n",
      stderr: "dropout: cut.pbm: the picture is cut short\n",
    }

    write_file("blanks/new.pbm", letter)
    expect run_command("identify -b blanks form.pbm") == CommandResult {
      exit_code: 2,
      stderr: "dropout: \"blanks/new.boxes\": no such file or folder\n",
    }
  })
}

test "decoding with a different edition is refused, and writes nothing" with scenarios {
  with_office(() => {
    write_file("form.pbm", filled_frame(true))
    expect run_command("encode -b blanks -o . form.pbm").exit_code == 0
    write_file("blanks/frame.pbm", picture((x, y) => is_frame(x, y) or (x, y) == (0, 0)))
    expect run_command("decode -b blanks -o back form.marks") == CommandResult {
      exit_code: 1,
      stderr: "dropout: form.marks: it was stored with a different edition of the blank frame\n",
    }

    expect read_file_bytes("back/form.pbm") is none
  })
}

test "a blank that can't be used stops the run before any page" with scenarios {
  with_office(() => {
    (name, contents, message) = each(
      ("new.pbm", "P4 8", "the blank new.pbm: the picture is cut short"),
      ("new.pbm", letter, "\"blanks/new.boxes\": no such file or folder"),
      (
        "frame.boxes",
        "1 2 3",
        "the blank frame.boxes: line 1 isn't the left, top, width and height of a box that's inside the blank",
      ),
    )

    write_file("blanks/{name}", contents)
    expect run_command("encode -b blanks -o . a/letter.pbm")
      == CommandResult { exit_code: 2, stderr: "dropout: {message}\n" }
  })
}

test "a blank that ends in .PBM stops encode and identify" with scenarios {
  with_office(() => {
    write_file("blanks/new.PBM", letter)
    write_file("blanks/new.boxes", "")
    expect run_command("{each("encode -o .", "identify")} -b blanks a/letter.pbm")
      == CommandResult {
        exit_code: 2,
        stderr: "dropout: the blank new.PBM: its name has to end in .pbm, with no capitals\n",
      }

    expect read_file_bytes("letter.marks") is none
  })
}

test "however a blank's name is spelled, it's used or it stops the run, but never stops decode"
    with scenarios {
  with_office(() => {
    write_file("form.pbm", picture(is_frame))
    expect run_command("encode -b blanks -o stored form.pbm").exit_code == 0

    stem = each("new", "NEW", "a.PBM", "a.pbm", "")
    ending = ".{each("p", "P")}{each("b", "B")}{each("m", "M")}"
    write_file("blanks/{stem}{ending}", picture(is_claim))
    write_file("blanks/{stem}.boxes", "")
    write_file("claim.pbm", picture(is_claim))
    result = run_command("{each("encode -o .", "identify")} -b blanks claim.pbm form.pbm")
    if ending == ".pbm" {
      expect result.exit_code == 0 and not result.stdout.contains("whole")
      expect not result.stdout.contains("no blank")
    } else {
      expect result.exit_code == 2 and result.stdout == ""
      expect result.stderr.contains("{stem}{ending}") and read_file_bytes("form.marks") is none
    }

    expect run_command("decode -b blanks -o back stored/form.marks")
      == CommandResult { stdout: "stored/form.marks: rebuilt\n" }
  })
}

test "pages that are under way together are reported in order, and each name is saved once"
    with scenarios {
  with_office(() => {
    var command = "encode -b blanks -o stored", stdout = "", stderr = ""
    for i in 0..40 {
      // Each page is given twice, and every fifth is torn.
      name = "p{i / 2}.pbm"
      is_torn = i / 2 % 5 == 0
      write_file(name, if is_torn { "P4 8" } else { letter })
      command.add(" {name}")
      if is_torn {
        stderr.add("dropout: {name}: the picture is cut short\n")
      } else {
        stdout.add("{name}: stored whole, 21 bytes\n")
      }
    }

    expect run_command(command) == CommandResult { exit_code: 1, stdout, stderr }
  })
}

fn is_stamp(x: Int, y: Int) -> Bool {
  distance = ((x - 120) * (x - 120) + (y - 120) * (y - 120)).isqrt()
  30 <= distance < 33
}

// Stamps a form's shaded panel, which is no answer box, and counts the stamp's pixels that don't
// come back.
fn lost_from_stamp(shading: Screen, tolerance: Tolerance) -> Int {
  print = Bitmap.by_pixels(240, 240, (x, y) => {
    20 <= x < 220 and 20 <= y < 220 and shading.is_ink(x, y)
  })

  stamp = Bitmap.by_pixels(240, 240, is_stamp)
  scan = Bitmap.by_pixels(240, 240, (x, y) => print.is_ink(x, y) or stamp.is_ink(x, y))
  write_file("shaded/panel.pbm", pbm.format(print))
  write_file("shaded/panel.boxes", "")
  write_file("stamped.pbm", pbm.format(scan))
  expect run_command("encode -b shaded -o . -t {tolerance} stamped.pbm").exit_code == 0
  expect run_command("decode -b shaded -o back stamped.marks").exit_code == 0
  stamp.without(pbm.parse(read_file_bytes("back/stamped.pbm") else [])).ink()
}

test "a stamp on a shaded panel is kept" with scenarios {
  shading = Screen { across: 4, down: 2, dot_width: 1, dot_height: 1, stagger: 2 }
  with_office(() => { expect lost_from_stamp(shading, 2) == 0 })
}

// The widest of these takes in all of the paper in any shading.
type ModestTolerance = Int where 0 <= it <= 8

// Between coarse dots or lines, the parts of a stamp that run along them hug the print, as they
// would along any line. The stamp has 596 pixels.
test "a stamp is kept on any shading" (shading: Screen, tolerance: ModestTolerance) with scenarios {
  patch = Bitmap.by_pixels(80, 80, (x, y) => shading.is_ink(x, y))
  is_fine =
    Bitmap.by_pixels(64, 64, (x, y) => not has_ink_near(patch, x + 8, y + 8, tolerance)).ink() == 0
  with_office(() => {
    expect lost_from_stamp(shading, tolerance) <= if is_fine { 0 } else { 596 / 6 }
  })
}

const clear_tray = "encode -b blanks -o stored --done done"
const other_letter = "P4\n8 2\nho"

test "stored scans are moved, and then stay where they are" with scenarios {
  with_office(() => {
    write_claims("in/")
    names = ["up.pbm", "down.pbm", "mirror.pbm"]
    scans = names.map(name => read_file_bytes("in/{name}"))
    command = "encode -b forms -o stored --done done/jan"
    expect run_command("{command} in/up.pbm in/down.pbm in/mirror.pbm") == CommandResult {
      stdout: "in/up.pbm: stored over claim, 93 bytes, moved\nin/down.pbm: stored over claim, turned 180, 93 bytes, moved\nin/mirror.pbm: stored whole, 81 bytes, moved\n",
    }

    path = each("done/jan/up.pbm", "./done/../done/jan/up.pbm", "/here/done/jan/up.pbm")
    expect run_command("{command} {path}")
      == CommandResult { stdout: "{path}: stored over claim, 93 bytes\n" }
    expect names.map(name => read_file_bytes("done/jan/{name}")) == scans
    expect names.all(name => read_file_bytes("in/{name}") is none)
  })
}

test "a scan that an earlier run stored is moved, and one that fails isn't" with scenarios {
  with_office(() => {
    write_claims("in/")
    cut = "P1\n4 4\n0110\n"
    write_file("in/cut.pbm", cut)
    expect run_command("encode -b forms -o stored in/right.pbm")
      == CommandResult { stdout: "in/right.pbm: stored over claim, turned 90, 93 bytes\n" }
    expect run_command("encode -b forms -o stored --done done in/right.pbm in/cut.pbm in/left.pbm")
      == CommandResult {
        exit_code: 1,
        stdout: "in/right.pbm: stored over claim, turned 90, 93 bytes, moved\nin/left.pbm: stored over claim, turned 270, 93 bytes, moved\n",
        stderr: "dropout: in/cut.pbm: the picture is cut short\n",
      }

    expect run_command("identify -b forms done/right.pbm done/left.pbm") == CommandResult {
      stdout: "done/right.pbm: claim, turned 90\ndone/left.pbm: claim, turned 270\n",
    }

    expect read_file_bytes("in/cut.pbm") == cut.bytes
  })
}

test "a folder for the scans that can't be made stops the run before any page" with scenarios {
  with_office(() => {
    write_file("memo", "This is a file, so no folder can be made in it.\n")
    result = run_command("encode -b blanks -o . --done {each("memo", "memo/jan")} a/letter.pbm")
    expect result.exit_code == 2 and result.stdout == "" and result.stderr.contains("memo")
    expect read_file_bytes("a/letter.pbm") == letter.bytes
    expect read_file_bytes("letter.marks") is none
  })
}

test "a scan in a subfolder is moved up, under its whole name" with scenarios {
  with_office(() => {
    name = each("a.b.PBM", "page")
    write_file("done/old/{name}", letter)
    expect run_command("{clear_tray} done/old/{name}")
      == CommandResult { stdout: "done/old/{name}: stored whole, 21 bytes, moved\n" }
    expect read_file_bytes("done/{name}") == letter.bytes
  })
}

test "a scan isn't moved on the strength of another's page" with scenarios {
  with_office(() => {
    expect run_command("encode -b blanks -o stored b/letter.pbm").exit_code == 0
    expect run_command("{clear_tray} a/letter.pbm") == CommandResult {
      exit_code: 1,
      stderr: "dropout: a/letter.pbm: \"stored/letter.marks\": it already exists\n",
    }

    expect read_file_bytes("a/letter.pbm") == letter.bytes
  })
}

// Expects that a/letter.pbm is stored but stays, and that the next scan is still moved.
fn expect_not_moved(why: Str) {
  write_file("done/new/next.pbm", letter)
  expect run_command("{clear_tray} a/letter.pbm done/new/next.pbm") == CommandResult {
    exit_code: 1,
    stdout: "done/new/next.pbm: stored whole, 21 bytes, moved\n",
    stderr: "dropout: a/letter.pbm: stored but not moved: {why}\n",
  }

  expect main_host().run_function(() => io.read("a/letter.pbm")) == letter.bytes
  expect is_stored("stored/letter.marks", letter)
}

fn is_stored(path: Str, scan: [u8]) -> Bool {
  file = read_file_bytes(path) else return false
  (codec.decode(stored.parse(file), []) == scan) catch _ { false }
}

test "a scan never replaces a file, even one with the same bytes" with scenarios {
  with_office(() => {
    earlier = each(letter, other_letter)
    write_file("done/letter.pbm", earlier)
    expect_not_moved("\"done/letter.pbm\": it already exists")
    expect read_file_bytes("done/letter.pbm") == earlier.bytes
  })
}

test "a link to a scan doesn't count as the scan's being there already" with scenarios {
  with_office(() => {
    is_hard = each(false, true)
    main_host().run_function(() => {
      io.make_folders("done")
      if is_hard {
        file_details.make_hard_link("a/letter.pbm", "done/letter.pbm")
      } else {
        file_details.make_symlink("/here/a/letter.pbm", "done/letter.pbm")
      }
    })

    expect_not_moved("\"done/letter.pbm\": it already exists")
  })
}

test "a scan that's a link or on another disk isn't moved" with scenarios {
  with_office(() => {
    if each(false, true) {
      main_host().run_function(() => {
        io.rename("a/letter.pbm", "a/real.pbm")
        file_details.make_symlink("real.pbm", "a/letter.pbm")
      })

      expect_not_moved("\"a/letter.pbm\": it's a symbolic link, which isn't followed")
    } else {
      main_host().edit_disk(disk => disk.mount("a"))
      expect_not_moved("\"a/letter.pbm\": the two are on different disks")
    }
  })
}

test "a scan that the scanner still has open isn't moved" with scenarios {
  with_office(() => {
    _writer = main_host().run_function(() => io.open_to_write("a/letter.pbm"))
    expect_not_moved("\"a/letter.pbm\": it's busy")
  })
}

test "a scan that's written over during the run is never cleared away unstored" with scenarios {
  with_office(() => {
    is_in_place = each(true, false)
    var refused = 0
    for operation in 1..1000 {
      (from, to) = ("in/{operation}.pbm", "done/{operation}.pbm")
      write_file(from, letter)
      (result, scanner) = sim.pause_at_file_operation(
        operation,
        1m,
        () => run_command("{clear_tray} {from}"),
        _ => main_host().run_function(() => {
          sim.sleep(1s)
          path: Path = "in/{operation}.pbm"
          if is_in_place {
            io.open_to_write(path).write_at(0, other_letter)
          } else {
            io.save(path, other_letter)
          }
        }),
      )

      if scanner is none { break }
      moved = read_file_bytes(to)
      expect read_file_bytes(from) == other_letter.bytes or moved == other_letter.bytes
      if moved is some(scan) {
        expect result == CommandResult { stdout: "{from}: stored whole, 21 bytes, moved\n" }
        expect is_stored("stored/{operation}.marks", scan)
      } else {
        expect result.exit_code == 1 and result.stderr.contains("{from}: stored but not moved")
        refused += 1
      }
    }

    expect refused > 0
  })
}

// Gives a file other bytes but the same time, as a disk that keeps whole seconds may.
fn rescan(path: Path, scan: Str, is_in_place: Bool = false) {
  main_host().run_function(() => {
    time = (io.stat(path) else return).modified
    if is_in_place { io.open_to_write(path).write_at(0, scan) } else { io.save(path, scan) }
    file_details.set_times(path, time, time)
  })
}

// Clears the tray of one letter, and has `meddle` run just after the letter gets to DIR. Returns
// the letter's name too.
fn clear_and_meddle(meddle: fn(Str)) -> (Text, CommandResult) {
  for operation in 1..1000 {
    name = "{operation}.pbm"
    write_file("in/{name}", letter)
    (result, is_met) = sim.pause_at_file_operation(
      operation,
      1m,
      () => run_command("{clear_tray} in/{name}"),
      _ => {
        is_there = read_file_bytes("done/{name}") is not none
        if is_there { meddle(name) }
        is_there
      },
    )

    if is_met == true { return (name, result) }
  }

  panic("the letter was never moved")
}

test "a scan that gets to DIR with the stored one's size and time is put back" with scenarios {
  with_office(() => {
    (name, result) = clear_and_meddle(moved => rescan("done/{moved}", other_letter))
    expect result == CommandResult {
      exit_code: 1,
      stderr: "dropout: in/{name}: stored but not moved: \"in/{name}\": it has changed since it was read\n",
    }

    expect read_file_bytes("in/{name}") == other_letter.bytes
    expect read_file_bytes("done/{name}") is none
  })
}

test "a scan that can't be put back is said to be not stored, and where it is" with scenarios {
  with_office(() => {
    (name, result) = clear_and_meddle(moved => {
      write_file("done/{moved}", "P4\n8 3\nnew")
      write_file("in/{moved}", "P4\n8 4\nnext")
    })

    expect result == CommandResult {
      exit_code: 1,
      stderr: "dropout: in/{name}: not stored, and now at \"done/{name}\": it couldn't be put back: \"in/{name}\": it already exists\n",
    }

    expect read_file_bytes("done/{name}") == "P4\n8 3\nnew".bytes
    expect read_file_bytes("in/{name}") == "P4\n8 4\nnext".bytes
  })
}

// The built program's limits refuse a rename to a file that an argument names, just as another disk
// would. The simulated machine has no such limits.
test "a scan that can't be renamed back is copied back, and no disk is blamed" with scenarios {
  with_office(() => {
    (name, result) = clear_and_meddle(moved => {
      write_file("done/{moved}", "P4\n8 3\nnew")
      main_host().edit_disk(disk => disk.mount("in"))
    })

    expect result == CommandResult {
      exit_code: 1,
      stderr: "dropout: in/{name}: not stored, and now at \"done/{name}\": a copy has been put back\n",
    }

    expect ["in", "done"].all(folder => read_file_bytes("{folder}/{name}") == "P4\n8 3\nnew".bytes)
  })
}

test "whenever a scan changes and whatever fails, one in DIR is only called stored if it is"
    with scenarios {
  set_time_limit(120s)
  with_office(() => {
    (folder, is_in_place) = (each("in", "done"), each(false, true))
    scan = each(other_letter, "P4\n9 2\nho")
    calls_before_failure = each(1000, 0, 1, 2, 3, 5, 8, 13, 21)
    for operation in 1..1000 {
      (from, to) = ("{folder}/{operation}.pbm", "done/{operation}.pbm")
      page = "stored/{operation}.marks"
      write_file(from, letter)
      (result, scanner) = sim.pause_at_file_operation(
        operation,
        1m,
        () => run_command("{clear_tray} {from}"),
        _ => {
          // No program can know what happens to a file after its last look.
          if folder == "done" and read_file_bytes(page) is not none { return }
          rescan("./{folder}/{operation}.pbm", scan, is_in_place)
          main_host().edit_disk(disk => { disk.failing_calls = [calls_before_failure] })
        },
      )

      main_host().edit_disk(disk => { disk.failing_calls = [] })
      if scanner is none { break }
      in_dir = read_file_bytes(to) else continue
      if is_stored(page, in_dir) { continue }
      expect result.exit_code != 0 and result.stdout == ""
      expect not result.stderr.contains("{from}: stored")
      if from != to {
        expect result.stderr.contains("not stored, and now at \"{to}\"")
      }
    }
  })
}

// The last two have one name, so only one of them can be stored.
const tray: List<(Text, Text, Text)> = [
  ("a", "memo", "P4\n8 2\nme"),
  ("a", "letter", letter),
  ("b", "letter", other_letter),
]

// Each scan is in its old place, or else it's in the new one and its own page is stored.
fn is_tray_safe() -> Bool {
  tray.all(((folder, name, scan)) => {
    read_file_bytes("{folder}/{name}.pbm") == scan.bytes
      or read_file_bytes("done/jan/{name}.pbm") == scan.bytes
        and is_stored("stored/jan/{name}.marks", scan)
  })
}

fn cut_power() {
  main_host().power_loss()
  main_host().start()
}

test "whatever fails, no scan is lost or leaves before its page is stored" with scenarios {
  with_office(() => {
    renames_in_one_step = each(true, false)
    main_host().edit_disk(disk => { disk.supports_new_renames = renames_in_one_step })
    for (folder, name, scan) in tray { write_file("{folder}/{name}.pbm", scan) }
    command = "encode -b blanks -o stored/jan --done done/jan a/memo.pbm a/letter.pbm b/letter.pbm"
    result = simulate(() => run_command(command))
    expect is_tray_safe()
    if each(false, true) { cut_power() }
    expect is_tray_safe()

    for (folder, name, scan) in tray {
      from = "{folder}/{name}.pbm"
      if result.stdout.contains(from) {
        expect read_file_bytes(from) is none
      } else if result.stderr.contains("{from}: stored but not moved") {
        expect read_file_bytes(from) == scan.bytes and is_stored("stored/jan/{name}.marks", scan)
      }
    }

    // A later power cut can still undo a move that the first run didn't get to report.
    expect run_command(command).exit_code == 1
    cut_power()
    expect is_tray_safe()

    expect run_command(command).exit_code == 1
    expect is_tray_safe()
    expect tray.all(((_, name, _)) => read_file_bytes("done/jan/{name}.pbm") is not none)
  })
}

test "of two runs that move scans to one name, only one does" with scenarios {
  with_office(() => {
    check_concurrent(
      "{clear_tray} a/letter.pbm",
      "encode -b blanks -o other --done done b/letter.pbm",
    )
  })
}

test "of two runs that are given one scan, one moves it" with scenarios {
  with_office(() => {
    renames_in_one_step = each(true, false)
    main_host().edit_disk(disk => { disk.supports_new_renames = renames_in_one_step })
    results =
      simulate(only: [], () => tasks.map_index(2, _ => run_command("{clear_tray} a/letter.pbm")))
    expect results.map(result => result.exit_code).sorted() == [0, 1]
    expect read_file_bytes("a/letter.pbm") is none
    expect read_file_bytes("done/letter.pbm") == letter.bytes
    expect is_stored("stored/letter.marks", letter)
  })
}

test "a scan that's named twice is moved once, and the report is in order" with scenarios {
  with_office(() => {
    var command: Text = clear_tray, stdout = "", stderr = ""
    for i in 0..40 {
      // Each scan is given two spellings, and every fifth is torn.
      name = "in/p{i % 20}.pbm"
      path = if i < 20 { name } else { "./{name}" }
      is_torn = i % 5 == 0
      write_file(name, if is_torn { "P4 8" } else { letter })
      command.add(" {path} {path}")
      if is_torn {
        stderr.add("dropout: {path}: the picture is cut short\n".repeat(2))
      } else {
        stdout.add("{path}: stored whole, 21 bytes, moved\n".repeat(2))
      }
    }

    expect run_command(command) == CommandResult { exit_code: 1, stdout, stderr }
  })
}

test "a scan that an earlier run stored is moved once, under two spellings" with scenarios {
  with_office(() => {
    write_claims("in/")
    expect run_command("encode -b forms -o stored in/up.pbm").exit_code == 0
    line = "in/up.pbm: stored over claim, 93 bytes, moved\n"
    expect run_command("encode -b forms -o stored --done done in/up.pbm ./in/up.pbm")
      == CommandResult { stdout: "{line}./{line}" }
  })
}
