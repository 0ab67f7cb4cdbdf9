import sim
import server/scenarios {
  CommandResult, check_concurrent, main_host, read_file_bytes, run_command, write_file,
}

const clear_tray = "encode -b blanks -o stored --done done"
const other_letter = "P4\n8 2\nho"

test "stored scans are moved, and then stay where they are" with scenarios {
  with_office(() => {
    write_claims("in/")
    names = ["up.pbm", "down.pbm", "mirror.pbm"]
    scans = names.map(name => read_file_bytes("in/{name}"))
    command = "encode -b forms -o stored --done done/jan"
    expect run_command("{command} in/up.pbm in/down.pbm in/mirror.pbm") == CommandResult {
      stdout: "in/up.pbm: stored over claim, 93 bytes, moved\nin/down.pbm: stored over claim, turned 180, 93 bytes, moved\nin/mirror.pbm: stored whole, 81 bytes, moved\n",
    }

    path = each("done/jan/up.pbm", "./done/../done/jan/up.pbm", "/here/done/jan/up.pbm")
    expect run_command("{command} {path}")
      == CommandResult { stdout: "{path}: stored over claim, 93 bytes\n" }
    expect names.map(name => read_file_bytes("done/jan/{name}")) == scans
    expect names.all(name => read_file_bytes("in/{name}") is none)
  })
}

test "a scan that an earlier run stored is moved, and one that fails isn't" with scenarios {
  with_office(() => {
    write_claims("in/")
    cut = "P1\n4 4\n0110\n"
    write_file("in/cut.pbm", cut)
    expect run_command("encode -b forms -o stored in/right.pbm")
      == CommandResult { stdout: "in/right.pbm: stored over claim, turned 90, 93 bytes\n" }
    expect run_command("encode -b forms -o stored --done done in/right.pbm in/cut.pbm in/left.pbm")
      == CommandResult {
        exit_code: 1,
        stdout: "in/right.pbm: stored over claim, turned 90, 93 bytes, moved\nin/left.pbm: stored over claim, turned 270, 93 bytes, moved\n",
        stderr: "dropout: in/cut.pbm: the picture is cut short\n",
      }

    expect run_command("identify -b forms done/right.pbm done/left.pbm") == CommandResult {
      stdout: "done/right.pbm: claim, turned 90\ndone/left.pbm: claim, turned 270\n",
    }

    expect read_file_bytes("in/cut.pbm") == cut.bytes
  })
}

test "a folder for the scans that can't be made stops the run before any page" with scenarios {
  with_office(() => {
    write_file("memo", "This is a file, so no folder can be made in it.\n")
    result = run_command("encode -b blanks -o . --done {each("memo", "memo/jan")} a/letter.pbm")
    expect result.exit_code == 2 and result.stdout == "" and result.stderr.contains("memo")
    expect read_file_bytes("a/letter.pbm") == letter.bytes
    expect read_file_bytes("letter.marks") is none
  })
}

test "a scan in a subfolder is moved up, under its whole name" with scenarios {
  with_office(() => {
    name = each("a.b.PBM", "page")
    write_file("done/old/{name}", letter)
    expect run_command("{clear_tray} done/old/{name}")
      == CommandResult { stdout: "done/old/{name}: stored whole, 21 bytes, moved\n" }
    expect read_file_bytes("done/{name}") == letter.bytes
  })
}

test "a scan isn't moved on the strength of another's page" with scenarios {
  with_office(() => {
    expect run_command("encode -b blanks -o stored b/letter.pbm").exit_code == 0
    expect run_command("{clear_tray} a/letter.pbm") == CommandResult {
      exit_code: 1,
      stderr: "dropout: a/letter.pbm: \"stored/letter.marks\": it already exists\n",
    }

    expect read_file_bytes("a/letter.pbm") == letter.bytes
  })
}

// Expects that a/letter.pbm is stored but stays, and that the next scan is still moved.
fn expect_not_moved(why: Str) {
  write_file("done/new/next.pbm", letter)
  expect run_command("{clear_tray} a/letter.pbm done/new/next.pbm") == CommandResult {
    exit_code: 1,
    stdout: "done/new/next.pbm: stored whole, 21 bytes, moved\n",
    stderr: "dropout: a/letter.pbm: stored but not moved: {why}\n",
  }

  expect main_host().run_function(() => io.read("a/letter.pbm")) == letter.bytes
  expect is_stored("stored/letter.marks", letter)
}

fn is_stored(path: Str, scan: [u8]) -> Bool {
  file = read_file_bytes(path) else return false
  (codec.decode(stored.parse(file), []) == scan) catch _ { false }
}

test "a scan never replaces a file, even one with the same bytes" with scenarios {
  with_office(() => {
    earlier = each(letter, other_letter)
    write_file("done/letter.pbm", earlier)
    expect_not_moved("\"done/letter.pbm\": it already exists")
    expect read_file_bytes("done/letter.pbm") == earlier.bytes
  })
}

test "a link to a scan doesn't count as the scan's being there already" with scenarios {
  with_office(() => {
    is_hard = each(false, true)
    main_host().run_function(() => {
      io.make_folders("done")
      if is_hard {
        file_details.make_hard_link("a/letter.pbm", "done/letter.pbm")
      } else {
        file_details.make_symlink("/here/a/letter.pbm", "done/letter.pbm")
      }
    })

    expect_not_moved("\"done/letter.pbm\": it already exists")
  })
}

test "a scan that's a link or on another disk isn't moved" with scenarios {
  with_office(() => {
    if each(false, true) {
      main_host().run_function(() => {
        io.rename("a/letter.pbm", "a/real.pbm")
        file_details.make_symlink("real.pbm", "a/letter.pbm")
      })

      expect_not_moved("\"a/letter.pbm\": it's a symbolic link, which isn't followed")
    } else {
      main_host().edit_disk(disk => disk.mount("a"))
      expect_not_moved("\"a/letter.pbm\": the two are on different disks")
    }
  })
}

test "a scan that the scanner still has open isn't moved" with scenarios {
  with_office(() => {
    _writer = main_host().run_function(() => io.open_to_write("a/letter.pbm"))
    expect_not_moved("\"a/letter.pbm\": it's busy")
  })
}

// Clears one letter after another out of a folder, and pauses each run one file operation later
// than the last. In the pause, `meddle` is given the letter's name without its ending, and returns
// whether this run is wanted. Returns the names and results of those that are.
fn clear_with_pauses(folder: Str, meddle: fn(Str) -> Bool) -> List<(Text, CommandResult)> {
  var runs = List<(Text, CommandResult)>()
  for operation in 1..1000 {
    name = "{operation}"
    write_file("{folder}/{name}.pbm", letter)
    (result, is_wanted) = sim.pause_at_file_operation(
      operation,
      1m,
      () => run_command("{clear_tray} {folder}/{name}.pbm"),
      _ => meddle(name),
    )

    // A failure that was meant for this run mustn't hit the next.
    main_host().edit_disk(disk => { disk.failing_calls = [] })
    if is_wanted is none { break }
    if is_wanted == true { runs.push((name, result)) }
  }

  runs
}

test "a scan that's written over during the run is never cleared away unstored" with scenarios {
  with_office(() => {
    is_in_place = each(true, false)
    runs = clear_with_pauses("in", name => main_host().run_function(() => {
      sim.sleep(1s)
      write_over("in/{name}.pbm", other_letter, is_in_place)
      true
    }))

    var refused = 0
    for (name, result) in runs {
      (from, moved) = ("in/{name}.pbm", read_file_bytes("done/{name}.pbm"))
      expect read_file_bytes(from) == other_letter.bytes or moved == other_letter.bytes
      if moved is some(scan) {
        expect result == CommandResult { stdout: "{from}: stored whole, 21 bytes, moved\n" }
        expect is_stored("stored/{name}.marks", scan)
      } else {
        expect result.exit_code == 1 and result.stderr.contains("{from}: stored but not moved")
        refused += 1
      }
    }

    expect refused > 0
  })
}

fn write_over(path: Path, scan: Str, is_in_place: Bool) {
  if is_in_place { io.open_to_write(path).write_at(0, scan) } else { io.save(path, scan) }
}

// Gives a file other bytes but the same time, as a disk that keeps whole seconds may.
fn rescan(path: Path, scan: Str, is_in_place: Bool = false) {
  main_host().run_function(() => {
    time = (io.stat(path) else return).modified
    write_over(path, scan, is_in_place)
    file_details.set_times(path, time, time)
  })
}

// Clears the tray of a letter, and has `meddle` run just after the letter gets to DIR. Returns the
// letter's file name too.
fn clear_and_meddle(meddle: fn(Str)) -> (Text, CommandResult) {
  runs = clear_with_pauses("in", name => {
    is_there = read_file_bytes("done/{name}.pbm") is not none
    if is_there { meddle("{name}.pbm") }
    is_there
  })

  (name, result) = runs.first() else panic("no letter was ever moved")
  ("{name}.pbm", result)
}

test "a scan that gets to DIR with the stored one's size and time is put back" with scenarios {
  with_office(() => {
    (name, result) = clear_and_meddle(moved => rescan("done/{moved}", other_letter))
    expect result == CommandResult {
      exit_code: 1,
      stderr: "dropout: in/{name}: stored but not moved: \"in/{name}\": it has changed since it was read\n",
    }

    expect read_file_bytes("in/{name}") == other_letter.bytes
    expect read_file_bytes("done/{name}") is none
  })
}

test "a scan that can't be put back is said to be not stored, and where it is" with scenarios {
  with_office(() => {
    (name, result) = clear_and_meddle(moved => {
      write_file("done/{moved}", "P4\n8 3\nnew")
      write_file("in/{moved}", "P4\n8 4\nnext")
    })

    expect result == CommandResult {
      exit_code: 1,
      stderr: "dropout: in/{name}: not stored, and now at \"done/{name}\": it couldn't be put back: \"in/{name}\": it already exists\n",
    }

    expect read_file_bytes("done/{name}") == "P4\n8 3\nnew".bytes
    expect read_file_bytes("in/{name}") == "P4\n8 4\nnext".bytes
  })
}

// The built program's limits refuse a rename to a file that an argument names, just as another disk
// would. The simulated machine has no such limits.
test "a scan that can't be renamed back is copied back, and no disk is blamed" with scenarios {
  with_office(() => {
    (name, result) = clear_and_meddle(moved => {
      write_file("done/{moved}", "P4\n8 3\nnew")
      main_host().edit_disk(disk => disk.mount("in"))
    })

    expect result == CommandResult {
      exit_code: 1,
      stderr: "dropout: in/{name}: not stored, and now at \"done/{name}\": a copy has been put back\n",
    }

    expect ["in", "done"].all(folder => read_file_bytes("{folder}/{name}") == "P4\n8 3\nnew".bytes)
  })
}

test "whenever a scan changes and whatever fails, one in DIR is only called stored if it is"
    with scenarios {
  set_time_limit(120s)
  with_office(() => {
    (folder, is_in_place) = (each("in", "done"), each(false, true))
    scan = each(other_letter, "P4\n9 2\nho")
    calls_before_failure = each(1000, 0, 1, 2, 3, 5, 8, 13, 21)
    runs = clear_with_pauses(folder, name => {
      // No program can know what happens to a file after its last look.
      if folder == "done" and read_file_bytes("stored/{name}.marks") is not none { return true }
      rescan("./{folder}/{name}.pbm", scan, is_in_place)
      main_host().edit_disk(disk => { disk.failing_calls = [calls_before_failure] })
      true
    })

    for (name, result) in runs {
      (from, to) = ("{folder}/{name}.pbm", "done/{name}.pbm")
      in_dir = read_file_bytes(to) else continue
      if is_stored("stored/{name}.marks", in_dir) { continue }
      expect result.exit_code != 0 and result.stdout == ""
      expect not result.stderr.contains("{from}: stored")
      if from != to {
        expect result.stderr.contains("not stored, and now at \"{to}\"")
      }
    }
  })
}

// The last two have one name, so only one of them can be stored.
const tray: List<(Text, Text, Text)> = [
  ("a", "memo", "P4\n8 2\nme"),
  ("a", "letter", letter),
  ("b", "letter", other_letter),
]

// Each scan is in its old place, or else it's in the new one and its own page is stored.
fn is_tray_safe() -> Bool {
  tray.all(((folder, name, scan)) => {
    read_file_bytes("{folder}/{name}.pbm") == scan.bytes
      or read_file_bytes("done/jan/{name}.pbm") == scan.bytes
        and is_stored("stored/jan/{name}.marks", scan)
  })
}

fn cut_power() {
  main_host().power_loss()
  main_host().start()
}

test "whatever fails, no scan is lost or leaves before its page is stored" with scenarios {
  with_office(() => {
    renames_in_one_step = each(true, false)
    main_host().edit_disk(disk => { disk.supports_new_renames = renames_in_one_step })
    for (folder, name, scan) in tray { write_file("{folder}/{name}.pbm", scan) }
    command = "encode -b blanks -o stored/jan --done done/jan a/memo.pbm a/letter.pbm b/letter.pbm"
    result = simulate(() => run_command(command))
    expect is_tray_safe()
    if each(false, true) { cut_power() }
    expect is_tray_safe()

    for (folder, name, scan) in tray {
      from = "{folder}/{name}.pbm"
      if result.stdout.contains(from) {
        expect read_file_bytes(from) is none
      } else if result.stderr.contains("{from}: stored but not moved") {
        expect read_file_bytes(from) == scan.bytes and is_stored("stored/jan/{name}.marks", scan)
      }
    }

    // A later power cut can still undo a move that the first run didn't get to report.
    expect run_command(command).exit_code == 1
    cut_power()
    expect is_tray_safe()

    expect run_command(command).exit_code == 1
    expect is_tray_safe()
    expect tray.all(((_, name, _)) => read_file_bytes("done/jan/{name}.pbm") is not none)
  })
}

test "of two runs that move scans to one name, only one does" with scenarios {
  with_office(() => {
    check_concurrent(
      "{clear_tray} a/letter.pbm",
      "encode -b blanks -o other --done done b/letter.pbm",
    )
  })
}

test "of two runs that are given one scan, one moves it" with scenarios {
  with_office(() => {
    renames_in_one_step = each(true, false)
    main_host().edit_disk(disk => { disk.supports_new_renames = renames_in_one_step })
    results =
      simulate(only: [], () => tasks.map_index(2, _ => run_command("{clear_tray} a/letter.pbm")))
    expect results.map(result => result.exit_code).sorted() == [0, 1]
    expect read_file_bytes("a/letter.pbm") is none
    expect read_file_bytes("done/letter.pbm") == letter.bytes
    expect is_stored("stored/letter.marks", letter)
  })
}

test "a scan that's named twice is moved once, and the report is in order" with scenarios {
  with_office(() => {
    var command: Text = clear_tray, stdout = "", stderr = ""
    for i in 0..40 {
      // Each scan is given two spellings, and every fifth is torn.
      name = "in/p{i % 20}.pbm"
      path = if i < 20 { name } else { "./{name}" }
      is_torn = i % 5 == 0
      write_file(name, if is_torn { "P4 8" } else { letter })
      command.add(" {path} {path}")
      if is_torn {
        stderr.add("dropout: {path}: the picture is cut short\n".repeat(2))
      } else {
        stdout.add("{path}: stored whole, 21 bytes, moved\n".repeat(2))
      }
    }

    expect run_command(command) == CommandResult { exit_code: 1, stdout, stderr }
  })
}

test "a scan that an earlier run stored is moved once, under two spellings" with scenarios {
  with_office(() => {
    write_claims("in/")
    expect run_command("encode -b forms -o stored in/up.pbm").exit_code == 0
    line = "in/up.pbm: stored over claim, 93 bytes, moved\n"
    expect run_command("encode -b forms -o stored --done done in/up.pbm ./in/up.pbm")
      == CommandResult { stdout: "{line}./{line}" }
  })
}
