import server/scenarios { run_command }

test "a wrong command line exits with 2" with scenarios {
  with_office(() => {
    expect run_command(
      each(
        "",
        "encode -b blanks a/letter.pbm",
        "decode -b blanks -o back",
        "encode -b blanks -o out -t 33 a/letter.pbm",
        "identify -b blanks",
        "identify -b blanks --done done a/letter.pbm",
        "decode -b blanks -o back --done done a/letter.marks",
        "sample -o out --done done",
        "sample -o out --turn 45",
        "sample -o out --turn 360",
        "sample -o out --size 89",
        "sample -o out --size 106",
        "sample -o out --size 94.5",
      )
    ).exit_code == 2
  })
}

test "a tolerance of over 32 is refused by name" with scenarios {
  with_office(() => {
    result = run_command("encode -b blanks -o stored --tolerance 33 a/letter.pbm")
    expect result.exit_code == 2 and result.stdout == "" and result.stderr.contains("tolerance")
  })
}
