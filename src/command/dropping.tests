// The command with --drop.
import server/scenarios { CommandResult, read_file, run_command, write_file }
import ../main { refused, slough_ground, two_copies, with_tool, write_shots, write_slough }
import ../samples { cards }

// Section 2 was drawn through a borrow pit. `own` comes just after its header, and `rest` after its
// ground. Section `surveyed` has a new left levee, with its top at `crest`.
fn write_borrow_pit(rest: Str, surveyed: Int = 1, crest: Str = "113.2", own: Str = "") {
  write_file("deck", cards("""
    NC .060 .060 .035
    X1 1 10 200 300
    {slough_ground}
    X1 2 9 210 310 450.5 510 560{own}
    GR 106 0 105.5 100 109 130 98 160 105 210
    GR 94.5 260 105 310 112 370 105.5 420
    {rest}
    EJ
    ER
    """))
  write_shots("100:105.5 131:{crest}:crest 160:106", surveyed)
}

const third_section = "NC .050 .050 .030\nX1 3 10 200 300 500 500 500 _ 0.8\n{slough_ground}"

test "a dropped section is listed and not compared, and the next takes its lengths" with scenarios {
  with_tool(() => {
    write_borrow_pit(third_section)
    expect run_command("deck survey --out new --flood 111 --drop 2") == CommandResult {
      exit_code: 0,
      stdout: """
        Section  Change      Points  Thinned  Banks     Channel low
        1        resurveyed  10      0        200, 300  95
        2        dropped     9       0        210, 310  94.5

        Section  Side   Found     Station  Crest  Flood  Freeboard  Result
        1        left   marked    131      113.2  111    2.2        ok
        1        right  inferred  370      112.5  111    1.5        ok
        3        left   inferred  130      112.8  111    1.8        ok
        3        right  inferred  370      113.3  111    2.3        ok

        Crests at or below the flood: 0 of 4

        """,
    }

    expect read_file("new") == cards("""
      NC .060 .060 .035
      X1 1 10 200 300
      {slough_ground.replace("112 130", "113.2 131")}
      NC .050 .050 .030
      X1 3 10 200 300 950.5 1010 1060 _ 0.8
      {slough_ground}
      EJ
      ER
      """)
    expect run_command("new survey --out again --flood 111 --drop 2")
      == refused("the deck has no section 2")
  })
}

test "sections are dropped once each, in any order, whatever their flood heights" with scenarios {
  with_tool(() => {
    rest = "X1 2.5 0 _ _ 500 500 500 _ 0.2\nX1 4 10 200 300 500 500 500 _ 1.2\n{slough_ground}"
    write_borrow_pit(rest, 4, "110.9")
    write_file("floods", "section,elevation\n2,120")
    list = each("2.5,2.0,2", "2 --drop 2.5")
    expect run_command("deck survey --out new --flood 111 --drop {list} --floods floods")
      == CommandResult {
        exit_code: 1,
        stdout: """
          Section  Change      Points  Thinned  Banks     Channel low
          2        dropped     9       0        210, 310  94.5
          2.5      dropped     9       0        210, 310  94.7
          4        resurveyed  10      0        200, 300  96.2

          Section  Side   Found     Station  Crest  Flood  Freeboard  Result
          1        left   inferred  130      112    111    1          ok
          1        right  inferred  370      112.5  111    1.5        ok
          4        left   marked    131      110.9  111    -0.1       OVERTOPPED
          4        right  inferred  370      113.7  111    2.7        ok

          Crests at or below the flood: 1 of 4

          """,
      }

    expect (read_file("new") else "").contains(cards("X1 4 10 200 300 1450.5 1510 1560 _ 0"))
  })
}

test "the last section may be dropped, and then needs no flood height" with scenarios {
  with_tool(() => {
    write_slough("X1 2 0 _ _ 500 500 500 _ -1.5\nEJ\nER")
    write_shots("100:105.5 131:113.2:crest 160:106")
    write_file("floods", "section,elevation\n1,111")
    expect run_command("deck survey --out new {each("--flood 111", "--floods floods")} --drop 2")
      == CommandResult {
        exit_code: 0,
        stdout: """
          Section  Change      Points  Thinned  Banks     Channel low
          1        resurveyed  10      0        200, 300  95
          2        dropped     10      0        200, 300  93.5

          Section  Side   Found     Station  Crest  Flood  Freeboard  Result
          1        left   marked    131      113.2  111    2.2        ok
          1        right  inferred  370      112.5  111    1.5        ok

          Crests at or below the flood: 0 of 2

          """,
      }
  })
}

test "a copy of a dropped section is expanded, and compared in its old shape" with scenarios {
  with_tool(() => {
    write_borrow_pit("X1 3 0 _ _ 500 500 500 _ 0.5")
    result = run_command("deck survey --out new --flood 111 --drop 2")
    expect result.stdout.lines()[3] == "3        expanded    9       0        210, 310  95"
    expect result.exit_code == 1 and result.stdout.contains("130      109.5  111    -1.5")
  })
}

test "a copy that's dropped leaves its ground and its lengths to the next copy" with scenarios {
  with_tool(() => {
    write_slough(two_copies)
    write_shots("100:105.5 130:113 160:106")
    expect run_command("deck survey --out new --flood 111 --drop 2") == CommandResult {
      exit_code: 0,
      stdout: """
        Section  Change      Points  Thinned  Banks     Channel low
        1        resurveyed  10      0        200, 300  95
        2        dropped     10      0        200, 300  95.4
        3        expanded    10      0        200, 300  95.8

        Section  Side   Found     Station  Crest  Flood  Freeboard  Result
        1        left   inferred  130      113    111    2          ok
        1        right  inferred  370      112.5  111    1.5        ok
        3        left   inferred  130      112.8  111    1.8        ok
        3        right  inferred  370      113.3  111    2.3        ok

        Crests at or below the flood: 0 of 4

        """,
    }

    expect (read_file("new") else "").ends_with(cards("""
      X1 3 10 200 300 1000 1000 1000 _ 0.4
      GR 106.4 0 105.9 100 112.4 130 106.4 160 105.4 200
      GR 95.4 250 105.4 300 106.4 340 112.9 370 105.9 420
      """))
  })
}

test "a section that can't be dropped is refused, and nothing is written" with scenarios {
  with_tool(() => {
    write_borrow_pit("{third_section}\nX1 5\nX1 5.0\nX1 6 0 _ _ .0000001\nX1 7 0 _ _ 1", 3)
    (list, message) = each(
      ("2,4", "the deck has no section 4"),
      ("5", "the deck has more than one section 5"),
      ("1", "section 1 can't be dropped, because it's the deck's first section"),
      ("3", "section 3 can't be dropped, because it was surveyed"),
      (
        "6",
        "section 7's reach lengths can't be added up: 1.0000001 doesn't fit a field of 8 columns",
      ),
    )
    expect run_command("deck survey --out new --flood 111 --drop {list}") == refused(message)
    expect read_file("new") is none
  })
}

test "a section with cards of its own isn't dropped, wherever they stand" with scenarios {
  with_tool(() => {
    kind = each("X2", "X3", "X4", "X5", "BT", "CI", "RC", "SB", "SC", "sb")
    (rest, own, line) = each((third_section, "\n{kind} 10", 6), ("{kind} 10", "", 8))
    write_borrow_pit(rest, own: own)
    expect run_command("deck survey --out new --flood 111 --drop 2") == refused(
      "section 2 can't be dropped, because it has other cards, such as the {kind.upper_ascii()} on line {line}"
    )
  })
}

test "a list that isn't of numbers is refused" with scenarios {
  with_tool(() => {
    result = run_command("deck survey --out new --flood 111 --drop={each("", "2,", "two")}")
    expect result.exit_code == 2 and result.stderr.contains("--drop")
  })
}
