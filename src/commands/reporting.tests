import server/scenarios { CommandResult, read_file_bytes, run_command, write_file }

test "a bad file is reported, and the others are still done" with scenarios {
  with_office(() => {
    write_file("torn.pbm", "P4\n8 2\nh")
    expect run_command("encode -b blanks -o stored torn.pbm gone.pbm a/letter.pbm")
      == CommandResult {
        exit_code: 1,
        stdout: "a/letter.pbm: stored whole, 21 bytes\n",
        stderr: "dropout: torn.pbm: the picture is cut short\ndropout: gone.pbm: \"gone.pbm\": no such file or folder\n",
      }

    write_file(
      "torn.marks",
      (read_file_bytes("stored/letter.marks") else panic("it was stored"))[..15],
    )
    expect run_command("decode -b blanks -o back torn.marks")
      == CommandResult { exit_code: 1, stderr: "dropout: torn.marks: it's damaged\n" }
    expect read_file_bytes("back/torn.pbm") is none
  })
}

test "a file's name can't add a line to the report, or send the terminal an escape" with scenarios {
  with_office(() => {
    write_file("a\nb\u{1b}.pbm", letter)
    expect run_command("encode -b blanks -o stored 'a\nb\u{1b}.pbm'")
      == CommandResult { stdout: "a\\x0ab\\x1b.pbm: stored whole, 21 bytes\n" }
  })
}

test "pages that are under way together are reported in order, and each name is saved once"
    with scenarios {
  with_office(() => {
    var command = "encode -b blanks -o stored", stdout = "", stderr = ""
    for i in 0..40 {
      // Each page is given twice, and every fifth is torn.
      name = "p{i / 2}.pbm"
      is_torn = i / 2 % 5 == 0
      write_file(name, if is_torn { "P4 8" } else { letter })
      command.add(" {name}")
      if is_torn {
        stderr.add("dropout: {name}: the picture is cut short\n")
      } else {
        stdout.add("{name}: stored whole, 21 bytes\n")
      }
    }

    expect run_command(command) == CommandResult { exit_code: 1, stdout, stderr }
  })
}
