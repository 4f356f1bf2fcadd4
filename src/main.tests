// These tests run the real main on a simulated machine. This file has the example, the handling of
// files, and the helpers for the tests in command/, which has a file for each other subject.
import server/scenarios {
  CommandResult, check_all_or_nothing, read_file, run_command, start_command, write_file,
}
import ./samples { cards, survey_file }

const willow: [u8] = embed "../example/willow.dat"
const willow_survey: [u8] = embed "../example/survey.csv"
const willow_floods: [u8] = embed "../example/floods.csv"

pub fn with_tool(scene: fn()) {
  scenarios.run(main, autostart: false, () => {
    write_file("deck", willow)
    write_file("survey", willow_survey)
    write_file("floods", willow_floods)
    scene()
  })
}

pub fn refused(message: Str) -> CommandResult {
  CommandResult { exit_code: 2, stderr: "xsupdate: {message}\n" }
}

// The ground of the example's first section.
pub const slough_ground = """
  GR 106 0 105.5 100 112 130 106 160 105 200
  GR 95 250 105 300 106 340 112.5 370 105.5 420
  """

// That section, and then `rest`.
pub fn write_slough(rest: Str = "") {
  write_file("deck", cards("X1 1 10 200 300 500 500 500\n{slough_ground}\n{rest}"))
}

// The example's other two sections.
pub const two_copies = "X1 2 0 _ _ 500 500 500 _ 0.4\nX1 3 0 _ _ 500 500 500 _ 0.4"

// Section 2 is a copy whose width factor puts a point at 10344.379. `rest` comes after it.
pub fn write_narrowed(rest: Str = "") {
  write_file("deck", cards("""
    X1 1 10 10200 10300 500 500 500
    GR 106 10000 105.5 10100 112 10130 106 10160 105 10200
    GR 95 10250 105 10300 106 10340 112.5 10370.3 105.5 10420
    X1 2 0 _ _ 500 500 500 .93
    {rest}
    """))
  write_file(
    "survey",
    "section,station,elevation,mark\n2,10090,105.5,\n2,10123,114,crest\n2,10160,106,",
  )
}

pub fn write_lines(rows: Str) {
  write_file("lines", "section,station,northing,easting\n{rows}")
}

// A survey with one stretch, written as `survey_file` takes it.
pub fn write_shots(shots: Str, section: Int = 1) {
  write_file("survey", survey_file([shots], section))
}

test "the example is spliced, and its first copy is expanded" with scenarios {
  with_tool(() => {
    expect run_command("deck survey --floods floods -o new") == CommandResult {
      exit_code: 1,
      stdout: """
        Section  Change      Points    Thinned  Banks                 Channel low
        1        resurveyed  10 -> 13  0        200, 300 -> 204, 300  95
        2        expanded    10        0        200, 300              95.4

        Section  Side   Found     Station  Crest   Flood  Freeboard  Result
        1        left   marked    130      113.85  112.2  1.65       ok
        1        right  marked    371      112.1   112.2  -0.1       OVERTOPPED
        2        left   inferred  130      112.4   112.4  0          NO FREEBOARD
        2        right  inferred  370      112.9   112.4  0.5        ok
        3        left   inferred  130      112.8   112.6  0.2        ok
        3        right  inferred  370      113.3   112.6  0.7        ok

        Crests at or below the flood: 2 of 6

        """,
    }

    (_, some(sections)) = (read_file("new") else "").cut_text(".035\n") else panic("NC was lost")
    expect sections == cards("""
      X1 1.0 13 204 300.0
      GR 106 0 105.4 95 113.6 124 113.85 130 113.7 136
      GR 105.9 165 104.8 204 95 250 105 300 106.1 338
      GR 112.1 371 105.6 410 105.5 420
      X1 2.0 10 200 300 500 500 500 _ 0.4
      {slough_ground}
      X1 3.0 0 _ _ 500 500 500 _ 0.4
      EJ
      ER
      """)
  })
}

test "a refusal says why, and writes nothing" with scenarios {
  with_tool(() => {
    expect run_command("deck survey --flood 100 -o new --max-points 6")
      == refused("section 1: 7 of its points have to be kept, but --max-points is 6")
    expect run_command("x survey --flood 100 -o new") == refused("\"x\": no such file or folder")
    expect run_command("survey survey --flood 100 -o new")
      == refused("survey: there are no X1 cards, so no sections")
    expect run_command("deck deck --flood 100 -o new")
      == refused("deck: the first line has no column called section")
    write_file("other", "section,station,elevation\n4,0,0")
    expect run_command("deck other --flood 100 -o new") == refused("the deck has no section 4")
    expect read_file("new") is none
  })
}

test "an input is never overwritten" with scenarios {
  with_tool(() => {
    expect run_command("deck survey --floods floods -o {each("./deck", "survey", "floods")}")
      == refused("--out names one of the input files")
  })
}

test "whatever fails, there's never half a deck" with scenarios {
  with_tool(() => check_all_or_nothing("deck survey --flood 100 -o new"))
}

test "a lost report has its own exit code" with scenarios {
  with_tool(() => {
    process = start_command("deck survey --flood 100 -o new")
    process.close_output()
    expect process.wait_for_exit(1m) == 3
  })
}

test "ditto marks are refused, and don't hide the rows between them" with scenarios {
  with_tool(() => {
    write_slough()
    write_file(
      "survey",
      """
        section,station,elevation,stretch,description
        1,100,105.5,west,TOE
        1,130,113,west,TOP
        1,160,106,west,TOE
        1,165,106,west,"
        1,340,106,east,TOE
        1,370,110,east,TOP
        1,400,105.7,east,TOE
        1,420,105.5,east,"
        """,
    )
    expect run_command("deck survey --out new --flood 111")
      == refused("survey: line 5: a quote isn't closed on the line where it opens")
    expect read_file("new") is none
  })
}

test "a quote has to close on its line in the other CSV files too" with scenarios {
  with_tool(() => {
    write_file("floods", "section,elevation\n1,\"111\n\"")
    expect run_command("deck survey --out new --floods floods")
      == refused("floods: line 2: a quote isn't closed on the line where it opens")
    write_lines("1,0,5000,1000\n1,420,5000,\"1420\n\"")
    expect run_command("deck survey --out new --flood 111 --lines lines")
      == refused("lines: line 3: a quote isn't closed on the line where it opens")
  })
}
