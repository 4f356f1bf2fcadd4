// The command with --datum-shift and --split-gap, and the table of joins that it then prints.
import server/scenarios { CommandResult, read_file, run_command, write_file }
import ../main { with_tool, write_narrowed, write_slough }

test "a datum shift is added to the survey alone, before it's rounded down" with scenarios {
  with_tool(() => {
    write_slough()
    write_file(
      "survey",
      """
        point,section,station,elevation,mark,stretch,description
        1,1,100,106.3,,w,TOE
        2,1,130,113.006,crest,w,TOP
        3,1,160,106.8,,w,TOE
        4,1,340,106.8,,e,TOE
        5,1,370,112.995,crest,e,TOP
        6,1,420,106.3,,e,TOE
        """,
    )
    expect run_command("deck survey --out new --flood 112.2 --datum-shift -0.796")
      == CommandResult {
        exit_code: 1,
        stdout: """
          Section  From  To   Shots  Left step  Right step
          1        100   160  3      0          0
          1        340   420  3      0          0

          Section  Change      Points  Thinned  Banks     Channel low
          1        resurveyed  10      0        200, 300  95

          Section  Side   Found   Station  Crest   Flood  Freeboard  Result
          1        left   marked  130      112.21  112.2  0.01       ok
          1        right  marked  370      112.19  112.2  -0.01      OVERTOPPED

          Crests at or below the flood: 1 of 2

          """,
      }
  })
}

test "a shift that isn't a number of up to seven places is refused" with scenarios {
  with_tool(() => {
    shift = each("0.00000001", "up", "nan", "inf")
    result = run_command("deck survey --flood 100 -o new --datum-shift {shift}")
    expect result.exit_code == 2 and result.stderr.contains("--datum-shift")
    expect read_file("new") is none
  })
}

test "--split-gap makes each part a stretch, so the river between them stays" with scenarios {
  with_tool(() => {
    write_slough()
    write_file(
      "survey",
      """
        section,station,elevation
        1,420,105.5
        1,370,113.4
        1,340,106.25
        1,210.01,103.5
        1,160,106
        1,130,113
        1,100,105
        """,
    )
    result = run_command("deck survey --out new --flood 112.2 --split-gap 50")
    expect result == CommandResult {
      exit_code: 0,
      stdout: """
        Section  From    To      Shots  Left step  Right step
        1        100     160     3      -0.5       0
        1        210.01  210.01  1      0.51       0.51
        1        340     420     3      0.25       0

        Section  Change      Points    Thinned  Banks     Channel low
        1        resurveyed  10 -> 11  0        200, 300  95

        Section  Side   Found     Station  Crest  Flood  Freeboard  Result
        1        left   inferred  130      113    112.2  0.8        ok
        1        right  inferred  370      113.4  112.2  1.2        ok

        Crests at or below the flood: 0 of 2

        """,
    }
  })
}

test "a gap that isn't above 0, or has more than seven places, is refused" with scenarios {
  with_tool(() => {
    result =
      run_command("deck survey --flood 100 -o new --split-gap {each("0", "-1", "1.00000001")}")
    expect result.exit_code == 2 and result.stderr.contains("--split-gap")
    expect read_file("new") is none
  })
}

test "joins are listed in the deck's order, against the old ground as it stands" with scenarios {
  with_tool(() => {
    write_narrowed("X1 0.5 0 _ _ 500 500 500 _ 0.4")
    write_file(
      "survey",
      """
        section,station,elevation,stretch
        0.5,10400,90,east
        0.5,10344.379,113,east
        0.5,10000,106,west
        2,10000,108.6,
        2,10000,107,
        2,10010,108,
        2,10020,108,
        """,
    )
    result = run_command("deck survey --out new --flood 100 --datum-shift 0 --max-points 9")
    expect result.exit_code == 0 and result.stdout.starts_with("""
      Section  From      To     Shots  Left step  Right step
      2        10000     10020  4      2.6        2.11
      0.5      10000     10000  1      -0.4       -0.4
      0.5      10344.38  10400  2      0.1        none

      Section  Change
      """)
  })
}
