// What ground the command gives a resurveyed section, and which surveys it refuses.
import server/scenarios { CommandResult, read_file, run_command, write_file }
import ../main { refused, slough_ground, with_tool, write_shots, write_slough }
import ../samples { cards }

test "a survey in the wrong stationing is refused" with scenarios {
  with_tool(() => {
    write_file(
      "survey",
      "section,station,elevation,mark\n1,1100,105.5,\n1,1130,114,crest\n1,1160,106,",
    )
    expect run_command("deck survey --out new --flood 111") == refused(
      "section 1: the stretch from station 1100 to 1160 lies beyond the old ground, which runs from 0 to 420"
    )
    expect read_file("new") is none
  })
}

test "a marked crest isn't left in the lee of the old one" with scenarios {
  with_tool(() => {
    write_file("survey", "section,station,elevation,mark\n1,131,110,crest")
    expect run_command("deck survey --out new --flood 111") == refused(
      "section 1: the ground climbs from a marked crest to the old point at station 130. Survey the levee from toe to toe"
    )
    expect read_file("new") is none
  })
}

// The channel is 100 wide and 10 deep, and its bed is flat from station `from` to `to`.
fn write_flat_bed(from: Int, to: Int, shots: Str) {
  write_file("deck", cards("""
    X1 1 11 200 300 500 500 500
    GR 106 0 105.5 100 112 130 106 160 105 200
    GR 95 {from} 95 {to} 105 300 106 340 112.5 370
    GR 105.5 420
    """))
  write_shots(shots)
}

test "two levees in one stretch don't fill in a flat-bottomed channel" with scenarios {
  with_tool(() => {
    (from, to, inside, step) =
      each((200, 300, "", "200 to 300"), (210, 290, "212:103 295:103", "212 to 295"))
    write_flat_bed(from, to, "100:105.5 130:112 200:105 {inside} 300:105 370:112.5 420:105.5")
    expect run_command("deck survey --out new --flood 111") == refused(
      "section 1: the survey jumps over the channel, from station {step}. Name each side in the stretch column, or add the river bed"
    )
  })
}

test "a flat bed may still silt up" with scenarios {
  with_tool(() => {
    write_flat_bed(210, 290, "200:105 208:97 215:97 250:96.8 292:97 300:105")
    expect run_command("deck survey --out new --flood 111") == CommandResult {
      exit_code: 0,
      stdout: """
        Section  Change      Points    Thinned  Banks     Channel low
        1        resurveyed  11 -> 13  0        200, 300  95 -> 96.8

        Section  Side   Found     Station  Crest  Flood  Freeboard  Result
        1        left   inferred  130      112    111    1          ok
        1        right  inferred  370      112.5  111    1.5        ok

        Crests at or below the flood: 0 of 2

        """,
    }
  })
}

test "one low shot takes the place of a wall's top, if the stretch comes from that side"
    with scenarios {
  with_tool(() => {
    write_flat_bed(200, 300, "160:106 200:96")
    expect run_command("deck survey --out new --flood 111") == CommandResult {
      exit_code: 0,
      stdout: """
        Section  Change      Points  Thinned  Banks     Channel low
        1        resurveyed  11      0        200, 300  95

        Section  Side   Found     Station  Crest  Flood  Freeboard  Result
        1        left   inferred  130      112    111    1          ok
        1        right  inferred  370      112.5  111    1.5        ok

        Crests at or below the flood: 0 of 2

        """,
    }

    expect (read_file("new") else "").contains(
      cards("GR 106 0 105.5 100 112 130 106 160 96 200\nGR 95 200 95 300 105 300 106 340 112.5 370")
    )
  })
}

test "a check shot at the foot of a floodwall leaves it standing" with scenarios {
  with_tool(() => {
    write_file("deck", cards("""
      X1 1 12 200 300 500 500 500
      GR 106 0 105.5 100 106 130 112 130 106 130
      GR 106 160 105 200 95 250 105 300 106 340
      GR 112.5 370 105.5 420
      """))
    write_shots("130:106 130:106.02 160:106")
    expect run_command("deck survey --out new --flood 111") == CommandResult {
      exit_code: 0,
      stdout: """
        Section  Change      Points    Thinned  Banks     Channel low
        1        resurveyed  12 -> 13  0        200, 300  95

        Section  Side   Found     Station  Crest  Flood  Freeboard  Result
        1        left   inferred  130      112    111    1          ok
        1        right  inferred  370      112.5  111    1.5        ok

        Crests at or below the flood: 0 of 2

        """,
    }

    expect (read_file("new") else "").contains(
      cards(
        "GR 106 0 105.5 100 106 130 112 130 106 130\nGR 106.02 130 106 160 105 200 95 250 105 300"
      )
    )
  })
}

test "the limit thins a resurveyed section, and never an expanded one" with scenarios {
  with_tool(() => {
    expect run_command("deck survey --flood 100 -o new --max-points 7").stdout.lines()[1..3] == [
      "1        resurveyed  10 -> 7  6        200, 300 -> 204, 300  95",
      "2        expanded    10       0        200, 300              95.4",
    ]
  })
}

test "a shot that's given twice doesn't thin old ground out of a full section" with scenarios {
  with_tool(() => {
    write_slough()
    write_shots("130:113 130:113")
    expect run_command("deck survey --out new --flood 111 --max-points 10") == CommandResult {
      exit_code: 0,
      stdout: """
        Section  Change      Points  Thinned  Banks     Channel low
        1        resurveyed  10      1        200, 300  95

        Section  Side   Found     Station  Crest  Flood  Freeboard  Result
        1        left   inferred  130      113    111    2          ok
        1        right  inferred  370      112.5  111    1.5        ok

        Crests at or below the flood: 0 of 2

        """,
    }

    expect read_file("new")
      == cards("X1 1 10 200 300 500 500 500\n{slough_ground.replace("112 130", "113 130")}")
  })
}

// The example's first section, with a roughness table that names stations 100 and 420.
fn write_roughness() {
  write_file("deck", cards("NH 2 .06 100 .035 420\nX1 1 10 200 300 500 500 500\n{slough_ground}"))
}

test "a station that a roughness table names gets a point on the new ground" with scenarios {
  with_tool(() => {
    write_roughness()
    write_shots("95:105.4 130:113 165:105.9")
    expect run_command("deck survey --out new --flood 111") == CommandResult {
      exit_code: 0,
      stdout: """
        Section  Change      Points    Thinned  Banks     Channel low
        1        resurveyed  10 -> 11  0        200, 300  95

        Section  Side   Found     Station  Crest  Flood  Freeboard  Result
        1        left   inferred  130      113    111    2          ok
        1        right  inferred  370      112.5  111    1.5        ok

        Crests at or below the flood: 0 of 2

        """,
    }

    expect (read_file("new") else "").contains(
      cards("GR 106 0 105.4 95 106.48 100 113 130 105.9 165")
    )
  })
}

test "a survey that outruns the roughness table is refused" with scenarios {
  with_tool(() => {
    write_roughness()
    write_shots("340:106 370:113 430:105.5")
    expect run_command("deck survey --out new --flood 111") == refused(
      "section 1: the survey carries the ground on to station 430, which its NH or NK cards don't reach. Extend those first"
    )
    expect read_file("new") is none
  })
}
