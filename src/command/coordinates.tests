// The command with --lines, which places shots by their map coordinates.
import server/scenarios { CommandResult, read_file, run_command, write_file }
import ../main { refused, with_tool, write_lines, write_slough }

const willow_crew: [u8] = embed "../../example/crew.csv"
const willow_lines: [u8] = embed "../../example/lines.csv"

test "a crew's file needs no sections, stretches or order" with scenarios {
  with_tool(() => {
    write_file("lines", willow_lines)
    write_file("survey", willow_crew)
    options = "--lines lines --split-gap 100 --datum-shift -2.6"
    expect run_command("deck survey --out new --flood 112.2 {options}") == CommandResult {
      exit_code: 1,
      stdout: """
        Section  From  To   Shots  Left step  Right step
        1        95    165  3      -0.02      -0.02
        1        338   410  3      0.05       0
        3        340   415  3      0          0

        Section  Change      Points    Thinned  Banks     Channel low
        1        resurveyed  10 -> 11  0        200, 300  95
        2        expanded    10        0        200, 300  95.4
        3        resurveyed  10 -> 11  0        200, 300  95.8

        Section  Side   Found     Station  Crest   Flood  Freeboard  Result
        1        left   inferred  131.2    113.35  112.2  1.15       ok
        1        right  inferred  372      112     112.2  -0.2       OVERTOPPED
        2        left   inferred  130      112.4   112.2  0.2        ok
        2        right  inferred  370      112.9   112.2  0.7        ok
        3        left   inferred  130      112.8   112.2  0.6        ok
        3        right  inferred  370      113.7   112.2  1.5        ok

        Crests at or below the flood: 1 of 6

        """,
    }
  })
}

test "shots are placed along a line that bends, and past its ends" with scenarios {
  with_tool(() => {
    write_slough()
    write_lines("1,100,5000,1000\n1,300,5000,1250\n1,400,5100,1250")
    write_file(
      "survey",
      """
        section,northing,easting,elevation,mark,stretch
        1,5002,1037.5,113.2,crest,west
        1,4999,990,105.4,,west
        1,5000,1080.00625,105.9,,west
        1,5004,1246,104.6,,east
        1,4997,1253,104.9,,east
        1,5045,1251,106.2,,east
        1,5070.125,1249,113.1,crest,east
        1,5130,1256,105.3,,east
        """,
    )
    expect run_command("deck survey --out new --flood 112.2 --lines lines") == CommandResult {
      exit_code: 0,
      stdout: """
        Section  From   To   Shots  Left step  Right step
        1        92     164  3      -0.14      0
        1        296.8  430  5      0.24       none

        Section  Change      Points    Thinned  Banks     Channel low
        1        resurveyed  10 -> 11  0        200, 300  95

        Section  Side   Found   Station  Crest  Flood  Freeboard  Result
        1        left   marked  130      113.2  112.2  1          ok
        1        right  marked  370.12   113.1  112.2  0.9        ok

        Crests at or below the flood: 0 of 2

        """,
    }
  })
}

// The second shot is 10.001 from the line.
fn write_stray_shot() {
  write_slough()
  write_lines("1,0,5000,1000\n1,420,5000,1420")
  write_file(
    "survey",
    """
      section,northing,easting,elevation
      1,5010,1100,105.5
      1,4989.999,1130,113
      1,5000,1160,106
      """,
  )
}

test "a shot that's more than 10 from its line, or has none, is refused" with scenarios {
  with_tool(() => {
    write_stray_shot()
    expect run_command("deck survey --out new --flood 112.2 --lines lines")
      == refused("survey: line 3: the shot is off the line of section 1, by more than 10")
    write_file("survey", "section,northing,easting,elevation\n\n2,5000,1100,105.5")
    expect run_command("deck survey --out new --flood 112.2 --lines lines")
      == refused("survey: line 3: the shot is off the line, since section 2 has none")
    expect read_file("new") is none
  })
}

test "--max-distance replaces the 10, and has to be above 0" with scenarios {
  with_tool(() => {
    write_stray_shot()
    command = "deck survey --out new --flood 112.2 --lines lines --max-distance"
    for distance in ["0", "-1", "10.00100001"] {
      result = run_command("{command} {distance}")
      expect result.exit_code == 2 and result.stderr.contains("--max-distance")
    }

    expect run_command("{command} 10.001") == CommandResult {
      exit_code: 0,
      stdout: """
        Section  From  To   Shots  Left step  Right step
        1        100   160  3      0          0

        Section  Change      Points  Thinned  Banks     Channel low
        1        resurveyed  10      0        200, 300  95

        Section  Side   Found     Station  Crest  Flood  Freeboard  Result
        1        left   inferred  130      113    112.2  0.8        ok
        1        right  inferred  370      112.5  112.2  0.3        ok

        Crests at or below the flood: 0 of 2

        """,
    }
  })
}

test "a shot with no section has to be near just one line" with scenarios {
  with_tool(() => {
    command = "deck survey --out new --flood 112.2 --lines lines"
    write_lines("1,0,5000,1000\n1,420,5000,1420\n3,0,5018,1000\n3,420,5018,1420")
    write_file(
      "survey",
      "northing,easting,elevation\n5000,1100,105.5\n5008,1130,113\n5000,1160,106",
    )
    expect run_command(command) == refused(
      "survey: line 3: the shot is within 10 of more than one line, those of sections 1, 3"
    )
    expect run_command("{command} --max-distance 7.9")
      == refused("survey: line 3: the shot is off the line of every section, by more than 7.9")
    expect read_file("new") is none

    // One that names its section goes there, even if another line is nearer.
    write_file("survey", "section,northing,easting,elevation\n3,5008,1130,113")
    expect run_command(command).stdout.lines()[1].starts_with("3        130")
  })
}

test "a map in meters is refused for a deck in feet" with scenarios {
  with_tool(() => {
    write_slough()
    write_lines("1,0,1524,304.8\n1,420,1524,432.816")
    write_file(
      "survey",
      """
        section,northing,easting,elevation
        1,1524,335.28,32.16
        1,1524,344.424,34.44
        1,1524,353.568,32.31
        """,
    )
    expect run_command("deck survey --out new --flood 112.2 --lines lines") == refused(
      "lines: line 3: the leg's length on the map is under half or over twice its difference in stations"
    )
  })
}

test "the file of lines is never overwritten" with scenarios {
  with_tool(() => {
    write_stray_shot()
    expect run_command("deck survey --flood 100 --lines lines --max-distance 11 --out ./lines")
      == refused("--out names one of the input files")
  })
}
