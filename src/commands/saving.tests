import server/scenarios {
  CommandResult, check_all_or_nothing, check_concurrent, read_file_bytes, run_command,
}

test "a run can be repeated, but it never replaces another page" with scenarios {
  with_office(() => {
    for _ in 0..2 {
      expect run_command("encode -b blanks -o stored a/letter.pbm").exit_code == 0
    }

    first = read_file_bytes("stored/letter.marks")
    expect run_command("encode -b blanks -o stored b/letter.pbm") == CommandResult {
      exit_code: 1,
      stderr: "dropout: b/letter.pbm: \"stored/letter.marks\": it already exists\n",
    }

    expect read_file_bytes("stored/letter.marks") == first
    expect run_command("decode -b blanks -o b stored/letter.marks").exit_code == 1
    expect read_file_bytes("b/letter.pbm") == "P4\n8 2\nho".bytes
  })
}

test "of two runs that want one name, only one gets it" with scenarios {
  with_office(
    () => check_concurrent(
      "encode -b blanks -o . a/letter.pbm",
      "encode -b blanks -o . b/letter.pbm",
    )
  )
}

test "whatever fails, a page is stored completely or not at all" with scenarios {
  with_office(() => check_all_or_nothing("encode -b blanks -o . a/letter.pbm"))
}

test "of two runs that rebuild one name, only one gets it, unless it's one page" with scenarios {
  other = each("a", "b")
  with_stored_letters(
    () => check_concurrent(
      "decode -b blanks -o . a/letter.marks",
      "decode -b blanks -o . {other}/letter.marks",
    )
  )
}

test "whatever fails, a page is rebuilt completely or not at all" with scenarios {
  with_stored_letters(() => check_all_or_nothing("decode -b blanks -o . a/letter.marks"))
}

test "a page that's rebuilt again counts as done, in one run or the next" with scenarios {
  with_stored_letters(() => {
    for _ in 0..2 {
      expect run_command("decode -b blanks -o . a/letter.marks a/letter.marks")
        == CommandResult { stdout: "a/letter.marks: rebuilt\n".repeat(2) }
    }

    expect read_file_bytes("letter.pbm") == letter.bytes
  })
}
