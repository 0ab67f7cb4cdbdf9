// These tests run the real main on a simulated machine.
import server/scenarios {
  CommandResult, check_all_or_nothing, check_concurrent, read_file_bytes, run_command, write_file,
}

const letter = "P4\n8 2\nhi"

fn with_letters(scene: fn()) {
  scenarios.run(
    main,
    autostart: false,
    files: [("a/letter.pbm", letter), ("b/letter.pbm", "P4\n8 2\nho")],
    scene,
  )
}

test "a page that's stored whole comes back byte for byte" with scenarios {
  with_letters(() => {
    expect run_command("encode -o stored a/letter.pbm")
      == CommandResult { stdout: "a/letter.pbm: stored whole, 21 bytes\n" }
    expect run_command("decode -o back stored/letter.marks")
      == CommandResult { stdout: "stored/letter.marks: rebuilt\n" }
    expect read_file_bytes("back/letter.pbm") == letter.bytes
  })
}

test "a bad file is reported, and the others are still done" with scenarios {
  with_letters(() => {
    write_file("torn.pbm", "P4\n8 2\nh")
    expect run_command("encode -o stored torn.pbm gone.pbm a/letter.pbm") == CommandResult {
      exit_code: 1,
      stdout: "a/letter.pbm: stored whole, 21 bytes\n",
      stderr: "dropout: torn.pbm: the picture is cut short\ndropout: gone.pbm: \"gone.pbm\": no such file or folder\n",
    }

    write_file(
      "torn.marks",
      (read_file_bytes("stored/letter.marks") else panic("it was stored"))[..15],
    )
    expect run_command("decode -o back torn.marks")
      == CommandResult { exit_code: 1, stderr: "dropout: torn.marks: it's damaged\n" }
    expect read_file_bytes("back/torn.pbm") is none
  })
}

test "a run can be repeated, but it never replaces another page" with scenarios {
  with_letters(() => {
    for _ in 0..2 {
      expect run_command("encode -o stored a/letter.pbm").exit_code == 0
    }

    first = read_file_bytes("stored/letter.marks")
    expect run_command("encode -o stored b/letter.pbm") == CommandResult {
      exit_code: 1,
      stderr: "dropout: b/letter.pbm: \"stored/letter.marks\": it already exists\n",
    }

    expect read_file_bytes("stored/letter.marks") == first
    expect run_command("decode -o b stored/letter.marks").exit_code == 1
    expect read_file_bytes("b/letter.pbm") == "P4\n8 2\nho".bytes
  })
}

test "of two runs that want one name, only one gets it" with scenarios {
  with_letters(() => check_concurrent("encode -o . a/letter.pbm", "encode -o . b/letter.pbm"))
}

test "whatever fails, a page is stored completely or not at all" with scenarios {
  with_letters(() => check_all_or_nothing("encode -o . a/letter.pbm"))
}

test "a wrong command line exits with 2" with scenarios {
  with_letters(() => {
    expect run_command(each("", "encode a/letter.pbm", "decode -o back")).exit_code == 2
  })
}
