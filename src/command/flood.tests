// How the command compares crests with flood heights, and what its exit code then is.
import server/scenarios { CommandResult, read_file, run_command, write_file }
import ../main { refused, slough_ground, two_copies, with_tool, write_shots, write_slough }
import ../samples { cards }

test "the exit code says whether the water reaches any crest" with scenarios {
  with_tool(() => {
    expect run_command("deck survey --flood 112.0999 -o new").exit_code == 0
    expect run_command("deck survey --flood 112.1 -o new").exit_code == 1
  })
}

test "rounding never lifts a surveyed crest out of the water" with scenarios {
  with_tool(() => {
    write_file("survey", "section,station,elevation,mark\n1,130,112.006,{each("crest", "")}")
    result = run_command("deck survey --flood {each("112.006", "112.008")} -o new")
    expect result.exit_code == 1
    crest = result.stdout.lines()[5].words().list()
    expect crest[3..5] == ["130", "112"] and crest[7] == "OVERTOPPED"
  })
}

test "nor does it lift a crest that's added at a bank" with scenarios {
  with_tool(() => {
    write_file("deck", cards("X1 1 5 20 50\nGR 11 0 5 10 9 20 1 40 20 50"))
    write_file("survey", "section,station,elevation\n1,0,11\n1,30,9")
    expect run_command("deck survey --flood 9.668 -o new").stdout
      .contains("inferred  20       9.66   9.668  -0.008     OVERTOPPED")
  })
}

test "each section is compared with its own flood height, if it has one" with scenarios {
  with_tool(() => {
    write_slough(two_copies)
    write_shots("100:105.5 130:113:crest 160:106 204:104.8:left_bank")
    write_file("floods", "section,elevation\n1,112\n2,112.4")
    expect run_command("deck survey --out new --floods floods") == CommandResult {
      exit_code: 1,
      stdout: """
        Section  Change      Points  Thinned  Banks                 Channel low
        1        resurveyed  10      0        200, 300 -> 204, 300  95
        2        expanded    10      0        200, 300              95.4

        Section  Side   Found     Station  Crest  Flood  Freeboard  Result
        1        left   marked    130      113    112    1          ok
        1        right  inferred  370      112.5  112    0.5        ok
        2        left   inferred  130      112.4  112.4  0          NO FREEBOARD
        2        right  inferred  370      112.9  112.4  0.5        ok

        Crests at or below the flood: 1 of 4
        Sections not compared, for lack of a flood height: 1

        """,
    }
  })
}

test "a section with no height of its own takes --flood, or else is counted" with scenarios {
  with_tool(() => {
    write_file("floods", "section,elevation\n1,100")
    expect run_command("deck survey --floods floods --flood 200 -o new").stdout
      .ends_with("Crests at or below the flood: 4 of 6\n")
    expect run_command("deck survey --floods floods -o new").stdout
      .ends_with("0 of 2\nSections not compared, for lack of a flood height: 2\n")
  })
}

test "missing or doubtful flood heights are refused" with scenarios {
  with_tool(() => {
    expect run_command("deck survey -o new").stderr.contains("give a flood height")
    (rows, message) = each(
      ("2,100", "section 1 was resurveyed, but has no flood height"),
      ("1,100\n1.0,101", "floods: line 3: section 1 already has a height"),
      ("1,100\n4,101", "floods: line 3: the deck has no section 4"),
    )
    write_file("floods", "section,elevation\n{rows}")
    expect run_command("deck survey --floods floods -o new") == refused(message)
    expect read_file("new") is none
  })
}

test "sections that share a number are each compared" with scenarios {
  with_tool(() => {
    write_file("deck", cards("X1 1 2 0 5\nGR 9 0 9 5\nX1 2\nX1 2 0 _ _ _ _ _ _ -5"))
    write_file("survey", "section,station,elevation\n1,0,10")
    expect run_command("deck survey --flood 5 -o new").stdout.ends_with("2 of 6\n")
  })
}

test "a section whose crest may be on an X4 card is named, and not judged" with scenarios {
  with_tool(() => {
    write_file("deck", cards("X1 1 2 0 5\nGR 9 0 9 5\nX1 2 2 0 5\nX4 1 20 2\nGR 1 0 1 5\nX1 3"))
    write_file("survey", "section,station,elevation\n1,0,10")
    expect run_command("deck survey --flood 5 -o new").stdout
      .ends_with("0 of 2\nSections not compared, because X4 cards add points to them: 2, 3\n")
  })
}

test "a comparison that X4 points prevent makes the exit code 4, in place of 0" with scenarios {
  with_tool(() => {
    write_file(
      "deck",
      cards("X1 1 10 200 300\n{slough_ground}\nX1 2 10 200 300\nX4 1 109 135\n{slough_ground}"),
    )
    write_file(
      "survey",
      "section,station,elevation,mark\n1,100,105.5,\n1,130,114,crest\n1,160,106,",
    )
    expect run_command("deck survey --out new --flood 111") == CommandResult {
      exit_code: 4,
      stdout: """
        Section  Change      Points  Thinned  Banks     Channel low
        1        resurveyed  10      0        200, 300  95

        Section  Side   Found     Station  Crest  Flood  Freeboard  Result
        1        left   marked    130      114    111    3          ok
        1        right  inferred  370      112.5  111    1.5        ok

        Crests at or below the flood: 0 of 2
        Sections not compared, because X4 cards add points to them: 2

        """,
    }

    expect read_file("new") is not none
    expect run_command("deck survey --out new --flood 113").exit_code == 1
    write_file("floods", "section,elevation\n1,111")
    expect run_command("deck survey --out new --floods floods").exit_code == 0
  })
}
