// Stations with many decimal places, such as a width factor makes.
import server/scenarios { CommandResult, read_file, run_command, write_file }
import ../main { with_tool, write_narrowed }
import ../samples { cards }

test "a shot at a station with three decimal places replaces the old point there" with scenarios {
  with_tool(() => {
    write_file("deck", cards("X1 1 5 200 300\nGR 105 0 112 130.125 105 200 95 250 113 300"))
    write_file("survey", "section,station,elevation\n1,130.125,110")
    result = run_command("deck survey --flood 111 -o new")
    expect result.exit_code == 1
    expect read_file("new") == cards("X1 1 5 200 300\nGR 105 0 110 130.125 105 200 95 250 113 300")
  })
}

test "a narrowed section can be resurveyed, and is reported as it's written" with scenarios {
  with_tool(() => {
    write_narrowed()
    result = run_command("deck survey --out new --flood 111")
    expect result.exit_code == 0 and result.stdout.contains("right  inferred  10344.38  112.5")
    expect (read_file("new") else "").contains("112.510344.38")
  })
}

test "a shot at an old station that's too long for a card replaces that point" with scenarios {
  with_tool(() => {
    write_narrowed()
    write_file("survey", "section,station,elevation\n2,10344.379,110")
    expect run_command("deck survey --out new --flood 111").exit_code == 1
    expect (read_file("new") else "").ends_with(
      cards("GR 95 10232.5 105 10279 106 10316.2 110 10344.38 105.5 10390.6")
    )
  })
}

test "a bank and an end are rounded too, and a survey may touch that end" with scenarios {
  with_tool(() => {
    write_file("deck", cards("X1 1 3 10000 10370.3 _ _ _ .93\nGR 9 10000 1 10100 9 10370.3"))
    write_file("survey", "section,station,elevation\n1,10344.379,9\n1,10400,8")
    expect run_command("deck survey --out new --flood 5").stdout
      .contains("10000, 10344.379 -> 10000, 10344.38")
    expect read_file("new")
      == cards("X1 1 4 10000 10344.38 _ _ _ 0\nGR 9 10000 1 10093 9 10344.38 8 10400")
  })
}

test "a copy of a narrowed section is expanded with that factor, and isn't rounded" with scenarios {
  with_tool(() => {
    write_narrowed("X1 3 0 _ _ 500 500 500 _ 0.4")
    expect run_command("deck survey --out new --flood 111") == CommandResult {
      exit_code: 0,
      stdout: """
        Section  Change      Points  Thinned  Banks         Channel low
        2        resurveyed  10      0        10186, 10279  95
        3        expanded    10      0        10186, 10279  95.4

        Section  Side   Found     Station    Crest  Flood  Freeboard  Result
        1        left   inferred  10130      112    111    1          ok
        1        right  inferred  10370.3    112.5  111    1.5        ok
        2        left   marked    10123      114    111    3          ok
        2        right  inferred  10344.38   112.5  111    1.5        ok
        3        left   inferred  10120.9    112.4  111    1.4        ok
        3        right  inferred  10344.379  112.9  111    1.9        ok

        Crests at or below the flood: 0 of 6

        """,
    }

    expect (read_file("new") else "").ends_with(cards("""
      X1 3 10 10200 10300 500 500 500 0.93 0.4
      GR 106 10000 105.5 10100 112 10130 106 10160 105 10200
      GR 95 10250 105 10300 106 10340 112.5 10370.3 105.5 10420
      """))
  })
}
