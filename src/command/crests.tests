// Which points the command takes for crests.
import server/scenarios { CommandResult, read_file, run_command, write_file }
import ../main { refused, slough_ground, with_tool, write_shots }
import ../samples { cards }

// Section 1 has a ridge at 118 behind an unmarked levee at 112, and section 2 copies it.
fn write_ridge() {
  write_file("deck", cards("""
    X1 1 12 200 300 500 500 500
    GR 104 -200 118 -100 106 0 105.5 100 112 130
    GR 106 160 105 200 95 250 105 300 106 340
    GR 112.5 370 105.5 420
    X1 2 0 _ _ 500 500 500
    """))
  write_file("survey", "section,station,elevation,mark\n1,340,106,\n1,370,114,\n1,420,105.5,")
}

test "a ridge doesn't hide the levee in front of it" with scenarios {
  with_tool(() => {
    write_ridge()
    expect run_command("deck survey --out new --flood 112.2") == CommandResult {
      exit_code: 1,
      stdout: """
        Section  Change      Points  Thinned  Banks     Channel low
        1        resurveyed  12      0        200, 300  95
        2        expanded    12      0        200, 300  95

        Section  Side   Found     Station  Crest  Flood  Freeboard  Result
        1        left   inferred  -100     118    112.2  5.8        ok
        1        left   inferred  130      112    112.2  -0.2       OVERTOPPED
        1        right  inferred  370      114    112.2  1.8        ok
        2        left   inferred  -100     118    112.2  5.8        ok
        2        left   inferred  130      112    112.2  -0.2       OVERTOPPED
        2        right  inferred  370      112.5  112.2  0.3        ok

        Crests at or below the flood: 2 of 6

        """,
    }
  })
}

test "a levee in front of a ridge isn't thinned away" with scenarios {
  with_tool(() => {
    write_ridge()
    expect run_command("deck survey --out new --flood 112.2 --max-points 7")
      == refused("section 1: 8 of its points have to be kept, but --max-points is 7")
    expect read_file("new") is none
  })
}

// A new levee is marked just short of its top, behind the old one. On the right, there's a rise of
// 3 with a flat top, and one of 2.99.
fn write_second_levees() {
  write_file("deck", cards("""
    X1 1 16 200 300 500 500 500
    GR 106 0 105.5 100 112 130 106 160 105 200
    GR 95 250 105 300 106 340 112.5 370 105.5 420
    GR 108.5 450 108.5 460 105 480 107.99 500 105 520
    GR 105 600
    """))
  write_file(
    "survey",
    "section,station,elevation,mark\n1,20,106,\n1,40,115,crest\n1,46,115.2,\n1,60,106,",
  )
}

test "a second levee on a side is compared, even beside a marked one" with scenarios {
  with_tool(() => {
    write_second_levees()
    expect run_command("deck survey --out new --flood 108") == CommandResult {
      exit_code: 0,
      stdout: """
        Section  Change      Points    Thinned  Banks     Channel low
        1        resurveyed  16 -> 20  0        200, 300  95

        Section  Side   Found     Station  Crest  Flood  Freeboard  Result
        1        left   marked    40       115    108    7          ok
        1        left   inferred  130      112    108    4          ok
        1        right  inferred  370      112.5  108    4.5        ok
        1        right  inferred  450      108.5  108    0.5        ok

        Crests at or below the flood: 0 of 4

        """,
    }
  })
}

test "--levee-height sets how tall a rise has to be" with scenarios {
  with_tool(() => {
    write_second_levees()
    result = run_command("deck survey --out new --flood 108 --levee-height 2.5")
    expect result.exit_code == 1
    expect result.stdout.ends_with("""
      Section  Side   Found     Station  Crest   Flood  Freeboard  Result
      1        left   marked    40       115     108    7          ok
      1        left   inferred  130      112     108    4          ok
      1        right  inferred  370      112.5   108    4.5        ok
      1        right  inferred  450      108.5   108    0.5        ok
      1        right  inferred  500      107.99  108    -0.01      OVERTOPPED

      Crests at or below the flood: 1 of 5

      """)
  })
}

test "a levee height that isn't a number above 0 is refused" with scenarios {
  with_tool(() => {
    height = each("0", "-1", "tall", "nan", "inf")
    result = run_command("deck survey --flood 100 -o new --levee-height {height}")
    expect result.exit_code == 2 and result.stderr.contains("--levee-height")
    expect read_file("new") is none
  })
}

test "a levee that has sunk or washed away isn't passed over for the bluff behind it"
    with scenarios {
  with_tool(() => {
    write_file("deck", cards("""
      X1 1 9 200 300
      GR 128 0 130 20 105 100 112 130 105 160
      GR 104 200 95 250 113 300 105 340
      """))
    write_file("survey", "section,station,elevation\n1,100,105\n1,130,{each(106, 104)}\n1,160,104")
    result = run_command("deck survey --flood 111 -o new")
    expect result.exit_code == 1 and result.stdout.contains("OVERTOPPED")
  })
}

test "a levee that has sunk is compared, even in front of a taller ridge" with scenarios {
  with_tool(() => {
    write_file("deck", cards("""
      X1 1 12 200 300 500 500 500
      GR 105 0 114 40 105.5 80 105.5 100 112 130
      GR 106 160 105 200 95 250 105 300 106 340
      GR 112.5 370 105.5 420
      """))
    write_file("survey", "section,station,elevation\n1,100,105.5\n1,130,108\n1,160,106")
    expect run_command("deck survey --out new --flood 111") == CommandResult {
      exit_code: 1,
      stdout: """
        Section  Change      Points  Thinned  Banks     Channel low
        1        resurveyed  12      0        200, 300  95

        Section  Side   Found     Station  Crest  Flood  Freeboard  Result
        1        left   inferred  40       114    111    3          ok
        1        left   inferred  130      108    111    -3         OVERTOPPED
        1        right  inferred  370      112.5  111    1.5        ok

        Crests at or below the flood: 1 of 3

        """,
    }

    expect run_command("deck survey --out new --flood 111 --max-points 7")
      == refused("section 1: 8 of its points have to be kept, but --max-points is 7")
  })
}

test "a side's tallest levee is compared when it sinks, even if it was too low to be a rise"
    with scenarios {
  with_tool(() => {
    write_file("deck", cards("""
      X1 1 12 200 300 500 500 500
      GR 105 0 106.5 40 105 80 105 100 107.5 130
      GR 105.2 160 105 200 95 250 105 300 106 340
      GR 112.5 370 105.5 420
      """))
    write_shots("100:105 130:105.8 160:105.2")
    expect run_command("deck survey --out new --flood 106") == CommandResult {
      exit_code: 1,
      stdout: """
        Section  Change      Points  Thinned  Banks     Channel low
        1        resurveyed  12      0        200, 300  95

        Section  Side   Found     Station  Crest  Flood  Freeboard  Result
        1        left   inferred  40       106.5  106    0.5        ok
        1        left   inferred  130      105.8  106    -0.2       OVERTOPPED
        1        right  inferred  370      112.5  106    6.5        ok

        Crests at or below the flood: 1 of 3

        """,
    }
  })
}

test "a sunken rise is compared, even if the land beyond the ridge behind it is far lower"
    with scenarios {
  with_tool(() => {
    write_file("deck", cards("""
      X1 1 11 200 300 500 500 500
      GR 100 0 111.9 40 109 80 112 130 106 160
      GR 105 200 95 250 105 300 106 340 112.5 370
      GR 105.5 420
      """))
    write_shots("80:109 130:109.5 160:106")
    expect run_command("deck survey --out new --flood 111") == CommandResult {
      exit_code: 1,
      stdout: """
        Section  Change      Points  Thinned  Banks     Channel low
        1        resurveyed  11      0        200, 300  95

        Section  Side   Found     Station  Crest  Flood  Freeboard  Result
        1        left   inferred  40       111.9  111    0.9        ok
        1        left   inferred  130      109.5  111    -1.5       OVERTOPPED
        1        right  inferred  370      112.5  111    1.5        ok

        Crests at or below the flood: 1 of 3

        """,
    }
  })
}

test "a crest that has moved just inside its bank is compared, and isn't thinned" with scenarios {
  with_tool(() => {
    write_file("deck", cards("X1 1 5 130 370\nGR 105 0 112 130 95 250 115 370 105 420"))
    write_file("survey", "section,station,elevation\n1,100,105\n1,136,113.85\n1,165,106")
    result = run_command("deck survey --flood 113 -o new --max-points 6")
    expect result.stdout.contains("inferred  136      113.85")
    expect (read_file("new") else "").contains("113.85     136")
  })
}

test "a levee whose top is inside its bank is compared, and a low bar isn't" with scenarios {
  with_tool(() => {
    write_file("deck", cards("""
      X1 1 14 130 300 500 500 500
      GR 105 0 114 40 105.5 80 105.5 100 112 130
      GR 106 160 105 200 95 250 102 265 97 280
      GR 105 300 106 340 112.5 370 105.5 420
      """))
    write_file(
      "survey",
      "section,station,elevation\n1,100,105.5\n1,125,109.9\n1,135,110\n1,160,106",
    )
    expect run_command("deck survey --out new --flood 111") == CommandResult {
      exit_code: 1,
      stdout: """
        Section  Change      Points    Thinned  Banks     Channel low
        1        resurveyed  14 -> 16  0        130, 300  95

        Section  Side   Found     Station  Crest  Flood  Freeboard  Result
        1        left   inferred  40       114    111    3          ok
        1        left   inferred  135      110    111    -1         OVERTOPPED
        1        right  inferred  370      112.5  111    1.5        ok

        Crests at or below the flood: 1 of 3

        """,
    }

    // A later run has no old rise at the bank to go by.
    write_file("survey", "section,station,elevation\n1,370,112.5")
    expect run_command("new survey --out again --flood 111").stdout.ends_with("1 of 3\n")
  })
}

test "a levee that's rebuilt inside its bank is the side's crest, and isn't thinned"
    with scenarios {
  with_tool(() => {
    write_file("deck", cards("X1 1 10 130 370 500 500 500\n{slough_ground}"))
    write_file(
      "survey",
      "section,station,elevation\n1,100,105.5\n1,130,105.4\n1,160,113\n1,190,105",
    )
    expect run_command("deck survey --out new --flood 111 --max-points 6") == CommandResult {
      exit_code: 0,
      stdout: """
        Section  Change      Points   Thinned  Banks     Channel low
        1        resurveyed  10 -> 6  5        130, 370  95

        Section  Side   Found     Station  Crest  Flood  Freeboard  Result
        1        left   inferred  160      113    111    2          ok
        1        right  inferred  370      112.5  111    1.5        ok

        Crests at or below the flood: 0 of 2

        """,
    }

    expect read_file("new") == cards(
      "X1 1 6 130 370 500 500 500\nGR 106 0 105.4 130 113 160 95 250 112.5 370\nGR 105.5 420"
    )
  })
}
