// These tests run the real main on a simulated machine.
import server/scenarios { CommandResult, run_command }

const unequal: [u8] = embed "../test/unequal.txt"
const one_cut: [u8] = embed "../test/one_cut.txt"
const raised: [u8] = embed "../test/raised.txt"
const tape_marks: [u8] = embed "../test/tape_marks.txt"
const wide_bay: [u8] = embed "../test/wide_bay.txt"
const no_seat: [u8] = embed "../test/no_seat.txt"
const two_cuts: [u8] = embed "../test/two_cuts.txt"

fn with_tool(scene: fn()) { scenarios.run(main, autostart: false, scene) }

fn list_for(arguments: Str) -> Text {
  run = run_command(arguments)
  expect (run.exit_code, run.stderr) == (0, "")
  run.stdout
}

fn bad_option(message: Str) -> CommandResult {
  CommandResult { exit_code: 2, stderr: "hiproof: {message}\n" }
}

// ---- Options ----

test "each timber takes its own option" with scenarios {
  with_tool(() => {
    list =
      list_for("--length 20ft --width 12ft --pitch 7.5 --spacing 2ft --rafter 2 --hip 4 --ridge 1")
    expect list.contains(`Rafters are 2" thick, on 2' 0" centers.`)
    expect list.contains(`Cut the 1" ridge board 8' 2" long.`)
    expect list.contains(`NORTH-EAST HIP  4" thick`)
    expect list.contains(`WEST FACE  7.5 in 12, overhang 0"`)
  })
}

test "the whole list, for lengths with marks for feet and inches" with scenarios {
  with_tool(() => {
    list = list_for(`--length 12\'-0\ 1/2\" --width 8\' --pitch 7-1/4:12 --overhang 1ft2in`)
    expect list.bytes == tape_marks
  })
}

test "a bad option is named" with scenarios {
  with_tool(() => {
    expect run_command("--length 30 --width 20ft --pitch 6")
      == bad_option("--length 30 needs a unit, as in 24ft, 24ft6in or 294in")
    expect run_command("--length 30ft --width 20ft --pitch 6 --hip 0")
      == bad_option(`--hip 0 has to be at least 1/16"`)
    expect run_command("--length 12ft --width 8ft --pitch 1/4") == bad_option(
      "--pitch 1/4 isn't a pitch. Write the inches of rise in a foot, like 6, 7.5 or 6/12"
    )
    expect run_command("--length 30ft --width 20ft --north 6 --south 6 --east 9")
      == bad_option("the west face needs a pitch. Give --west or --pitch")
    expect run_command("--length 30ft --width 20ft --pitch 6 --pitch 9").exit_code == 2
    expect run_command("").exit_code == 2
  })
}

const both_flags: List<Text> = ["--even-overhang", "--equal-bays"]

test "a flag takes no value" with scenarios {
  with_tool(() => {
    for flag in both_flags {
      for value in ["=yes", " 3", " 12"] {
        run = run_command("--length 12ft --width 8ft --pitch 8 {flag}{value}")
        expect (run.exit_code, run.stdout) == (2, "")
      }
    }
  })
}

test "a flag that's given twice is named" with scenarios {
  with_tool(() => {
    for flag in both_flags {
      for given in [flag, both_flags.join(" ")] {
        expect run_command("--length 12ft --width 8ft --pitch 8 {given} {flag}")
          == bad_option("{flag} was given twice (see --help)")
      }
    }
  })
}

// ---- The list ----

test "the whole list, for a roof of unequal pitches" with scenarios {
  with_tool(() => {
    list =
      list_for("--length 18ft --width 10ft --pitch 6 --north 9 --east 12 --overhang 18 --hip 3")
    expect list.bytes == unequal
  })
}

// Every option has a different value, so none can be taken for another.
test "the whole list, for a ridge from south to north and hips with one cut" with scenarios {
  with_tool(() => {
    list = list_for(
      "--length 10ft --width 16ft --north 9 --east 12 --south 16 --west 4 --spacing 2ft "
        + "--overhang 10 --rafter 1-3/4 --hip 2-1/2 --ridge 3-1/2"
    )
    expect list.bytes == one_cut
  })
}

test "the whole list, for an even overhang on plates at three heights" with scenarios {
  with_tool(() => {
    roof = "--length 18ft --width 10ft --pitch 6 --north 9 --east 12 --overhang 18 --hip 3"
    expect list_for("{roof} --even-overhang").bytes == raised
  })
}

test "the list says when a roof takes an unusual shape" with scenarios {
  with_tool(() => {
    expect list_for("--length 12ft --width 12ft --pitch 10").contains("The hips meet at a point")
    expect list_for("--length 12ft --width 20ft --pitch 10")
      .contains(`The ridge runs south to north, for 8' 0" between the hip lines.`)
    expect list_for("--length 3ft --width 2ft --pitch 6")
      .contains("No jacks at the north-east corner")
    expect list_for("--length 20ft --width 12ft --pitch 6 --east 6.1")
      .contains(`Shift it less than 1/32" off the hip line, toward the north face.`)
    expect list_for("--length 20ft --width 12ft --pitch 4 --east 12")
      .contains("Its top is one cut, against the north face's common.")
    expect list_for("--length 30ft --width 12ft --pitch 12 --east 4")
      .contains("Its top is one cut, against the east face's common.")
  })
}

// ---- Setting and trimming at the ridge ----

// The lines under AT THE RIDGE, without their indent.
fn at_the_ridge(arguments: Str) -> Text {
  (_, some(rest)) = list_for(arguments).cut_text("\n\nAT THE RIDGE\n") else panic("it's missing")
  rest.cut_text("\n\nHOW TO READ THIS\n").0.lines().map(line => line.trim_prefix("  ")).join("\n")
}

test "steeper ends leave the board and the sides' commons to be trimmed" with scenarios {
  with_tool(() => {
    section = at_the_ridge("--length 20ft --width 14ft --pitch 6 --east 10 --west 10 --overhang 12")
    expect section == """
      Set the north face's commons flush with the ridge board's top.
      Set the east face's common 1/4" below the ridge board's top.
      Set the south face's commons flush with the ridge board's top.
      Set the west face's common 1/4" below the ridge board's top.
      Trim 1/4" off the ridge board, where it stands above the east face.
      Trim 1/4" off the north face's common, where it stands above the east face.
      Trim 1/4" off the south face's common, where it stands above the east face.
      Trim 1/4" off the ridge board, where it stands above the west face.
      Trim 1/4" off the north face's common, where it stands above the west face.
      Trim 1/4" off the south face's common, where it stands above the west face.
      """
  })
}

test "equal pitches and equal timbers need no trimming" with scenarios {
  with_tool(() => {
    section = at_the_ridge("--length 12ft --width 8ft --pitch 8")
    expect section == """
      Set the north face's commons flush with the ridge board's top.
      Set the east face's common flush with the ridge board's top.
      Set the south face's commons flush with the ridge board's top.
      Set the west face's common flush with the ridge board's top.
      Nothing needs trimming.
      """
  })
}

test "a thin ridge board needs trimming even between equal pitches" with scenarios {
  with_tool(() => {
    section = at_the_ridge("--length 12ft --width 8ft --pitch 12 --ridge 3/4")
    expect section == """
      Set the north face's commons flush with the ridge board's top.
      Set the east face's common 3/8" below the ridge board's top.
      Set the south face's commons flush with the ridge board's top.
      Set the west face's common 3/8" below the ridge board's top.
      Trim 3/8" off the ridge board, where it stands above the east face.
      Trim 3/8" off the north face's common, where it stands above the east face.
      Trim 3/8" off the south face's common, where it stands above the east face.
      Trim 3/8" off the ridge board, where it stands above the west face.
      Trim 3/8" off the north face's common, where it stands above the west face.
      Trim 3/8" off the south face's common, where it stands above the west face.
      """
  })
}

test "a thick board from south to north is below the commons" with scenarios {
  with_tool(() => {
    section = at_the_ridge(
      "--length 10ft --width 16ft --pitch 8 --east 4 --west 12 --ridge 5-1/2 --spacing 24"
    )
    expect section == """
      Set the north face's common 2 1/4" above the ridge board's top.
      Set the east face's commons 1 13/16" above the ridge board's top.
      Set the south face's common 2 1/4" above the ridge board's top.
      Set the west face's commons flush with the ridge board's top.
      Trim 1/4" off the north face's common, where it stands above the west face.
      Trim 1/4" off the south face's common, where it stands above the west face.
      """
  })
}

test "a pyramid's block is trimmed like a ridge board" with scenarios {
  with_tool(() => {
    section =
      at_the_ridge("--length 8ft --width 8ft --pitch 12 --rafter 3-1/2 --hip 3-1/2 --spacing 24")
    expect section == """
      Set the north face's common flush with the ridge board's top.
      Set the east face's common 1" below the ridge board's top.
      Set the south face's common flush with the ridge board's top.
      Set the west face's common 1" below the ridge board's top.
      Trim 1" off the ridge board, where it stands above the east face.
      Trim 1" off the north face's common, where it stands above the east face.
      Trim 1" off the south face's common, where it stands above the east face.
      Trim 1" off the ridge board, where it stands above the west face.
      Trim 1" off the north face's common, where it stands above the west face.
      Trim 1" off the south face's common, where it stands above the west face.
      """
  })
}

test "a ridge that's shorter than a rafter is thick leaves the ends' commons high" with scenarios {
  with_tool(() => {
    section = at_the_ridge("--length 8ft1in --width 8ft --pitch 9")
    expect section == """
      Set the north face's common flush with the ridge board's top.
      Set the east face's common 3/8" above the ridge board's top.
      Set the south face's common flush with the ridge board's top.
      Set the west face's common 3/8" above the ridge board's top.
      Trim 3/8" off the east face's common, where it stands above the north face.
      Trim 3/8" off the west face's common, where it stands above the north face.
      Trim 3/8" off the east face's common, where it stands above the south face.
      Trim 3/8" off the west face's common, where it stands above the south face.
      """
  })
}

test "small differences are rounded, or left out" with scenarios {
  with_tool(() => {
    section = at_the_ridge("--length 12ft --width 8ft --pitch 6 --north 6.3 --east 6.9")
    expect section == """
      Set the north face's commons flush with the ridge board's top.
      Set the east face's common 1/16" below the ridge board's top.
      Set the south face's commons flush with the ridge board's top.
      Set the west face's common flush with the ridge board's top.
      Trim 1/16" off the ridge board, where it stands above the east face.
      Trim 1/16" off the north face's common, where it stands above the east face.
      Trim 1/16" off the south face's common, where it stands above the east face.
      """
  })
}

// The ends are 1/32" lower than the board at a pitch of 6.5, which is a tie and may go either way.
test "a trim is listed from just over a 32nd of an inch" with scenarios {
  with_tool(() => {
    house = "--length 20ft --width 14ft --pitch 6"
    expect at_the_ridge("{house} --east 6.499999").ends_with("Nothing needs trimming.")
    expect at_the_ridge("{house} --east 6.500001").count(`Trim 1/16"`) == 3
  })
}

// ---- An even overhang ----

// What a list says of the ridge's direction, the plates and the north-east hip's seat.
fn about_plates(arguments: Str) -> Text {
  topics = ["ridge runs", "FACE", "plate", "  heel  ", "wall crossed", "corner to side"]
  list_for(arguments)
    .cut_text("SOUTH-EAST HIP").0
    .lines()
    .filter(line => topics.any(topic => line.contains(topic)))
    .map(line => line.words().list().join(" "))
    .join("\n")
}

test "both sides of a hip cross the raised wall, whose plate stops at the nearer" with scenarios {
  with_tool(() => {
    lines = about_plates(
      "--length 20ft --width 14ft --pitch 6 --east 10 --west 10 " + "--overhang 12 --even-overhang"
    )
    expect lines == """
      The ridge runs west to east, for 12' 4 13/16" between the hip lines.
      NORTH FACE 6 in 12, overhang 1' 0"
      EAST FACE 10 in 12, overhang 1' 0"
      Raise its plate 4", between 5 7/8" and 13' 6 1/8" from the south-east corner.
      SOUTH FACE 6 in 12, overhang 1' 0"
      WEST FACE 10 in 12, overhang 1' 0"
      Raise its plate 4", between 5 7/8" and 13' 6 1/8" from the south-west corner.
      It sits on the east plate. Leave 1 1/16" less above the seat on its north side.
      heel 7' 10 7/8" 7' 10 1/2"
      wall crossed east east
      corner to side, along wall 5 7/8" 8 3/4"
      """
  })
}

test "an even overhang turns the ridge along the shorter walls" with scenarios {
  with_tool(() => {
    lines = about_plates(
      "--even-overhang --length 8ft --width 14ft --pitch 6 --east 10 --west 10 " + "--overhang 24"
    )
    expect lines == """
      The ridge runs west to east, for 1' 2 3/8" between the hip lines.
      NORTH FACE 6 in 12, overhang 2' 0"
      EAST FACE 10 in 12, overhang 2' 0"
      Raise its plate 8", between 1' 1 7/8" and 12' 10 1/8" from the south-east corner.
      SOUTH FACE 6 in 12, overhang 2' 0"
      WEST FACE 10 in 12, overhang 2' 0"
      Raise its plate 8", between 1' 1 7/8" and 12' 10 1/8" from the south-west corner.
      It sits on the east plate. Leave 1 1/16" less above the seat on its north side.
      heel 7' 0 11/16" 7' 0 3/8"
      wall crossed east east
      corner to side, along wall 1' 1 7/8" 1' 4 3/4"
      """
  })
}

test "a plate runs to a corner that its hip straddles, and a tiny raise isn't listed"
    with scenarios {
  with_tool(() => {
    lines = about_plates(
      "--length 12ft --width 8ft --pitch 8 --east 9 --west 8.02 "
        + "--overhang 6 --hip 3-1/2 --even-overhang"
    )
    expect lines == """
      The ridge runs west to east, for 4' 6 1/8" between the hip lines.
      NORTH FACE 8 in 12, overhang 6"
      EAST FACE 9 in 12, overhang 6"
      Raise its plate 1/2", between 0" and 8' 0" from the south-east corner.
      SOUTH FACE 8 in 12, overhang 6"
      WEST FACE 8.02 in 12, overhang 6"
      It sits on the east plate. Leave 1/2" less above the seat on its north side.
      heel 5' 6 1/16" 5' 6 1/16"
      wall crossed north east
      corner to side, along wall 1 15/16" 3 1/16"
      """
  })
}

test "a hip with one cut sits on a raised plate" with scenarios {
  with_tool(() => {
    lines = about_plates(
      "--length 11ft --width 14ft --pitch 4 --north 12 --south 12 "
        + "--overhang 16 --spacing 24 --even-overhang"
    )
    expect lines == """
      The ridge runs south to north, for 12' 1 5/16" between the hip lines.
      NORTH FACE 12 in 12, overhang 1' 4"
      Raise its plate 10 11/16", between 2' 3 3/4" and 8' 8 1/4" from the north-west corner.
      EAST FACE 4 in 12, overhang 1' 4"
      SOUTH FACE 12 in 12, overhang 1' 4"
      Raise its plate 10 11/16", between 2' 3 3/4" and 8' 8 1/4" from the south-west corner.
      WEST FACE 4 in 12, overhang 1' 4"
      It sits on the north plate. Leave 1 7/16" less above the seat on its east side.
      heel 2' 11 1/8" 2' 11 1/8"
      wall crossed north north
      corner to side, along wall 2' 8 1/2" 2' 3 3/4"
      """
  })
}

test "the key defers to a hip's seat line on raised plates, even if no hip has one" with scenarios {
  with_tool(() => {
    list = list_for("--length 12ft --width 8ft --pitch 8 --east 8.02 --overhang 6 --even-overhang")
    expect list.contains("from the eaves' corner") and not list.contains("  It sits on")
    expect list.contains(`A hip's "It sits on" line overrides that height.`)
  })
}

test "the key says how to cut a raised plate's end, and only on raised plates" with scenarios {
  with_tool(() => {
    roof = "--length 20ft --width 15ft --pitch 6 --east 10 --west 10 --overhang 12"
    ending = """
      from the eaves' corner up to the ridge.
        plate     A raised plate's marks are at the outside of the wall. Beside a shallower face, cut
                  its end flush with the hip's side on that face, not square, to clear the jacks there.
        trim      Measured plumb, at the corner that stands furthest above the face.

      """
    expect list_for("{roof} --even-overhang").ends_with(ending)
    expect not list_for(roof).contains("raised plate")
  })
}

test "--even-overhang changes no list or refusal if no plate needs raising" with scenarios {
  with_tool(() => {
    for roof in [
      "--length 10ft --width 8ft --pitch 8 --overhang 16",
      "--length 10ft --width 8ft --pitch 6 --east 10",
      "--length 10ft --width 3in --pitch 8 --overhang 16",
      "--length 30ft --width 20ft --pitch 1 --east 60",
    ] {
      expect run_command("{roof} --even-overhang") == run_command(roof)
    }
  })
}

// ---- Equal bays ----

// What a list says between the ridge's direction and its board, and the first side face's marks.
fn about_bays(arguments: Str) -> Text {
  list = list_for(arguments)
  (_, some(summary)) = list.cut_text(" between the hip lines.\n") else panic("it has no ridge")
  (_, some(commons)) = list.cut_text(" commons: ") else panic("it has single commons")
  marks = commons.cut_text(" jack").0.lines().filter(line => line.starts_with("    "))
  "{summary.cut_text("  Cut the").0.trim()} | {marks.join(" ").words().list().join(" ")}"
}

table Spread                        | arguments: Str                        | bays: Str | marks: Str {
  wide                              | "--length 18ft --width 14ft --pitch 6 --east 10 --west 10 --overhang 12 --spacing 24"
    | `5 equal bays of 1' 11 1/16"`
    | `4' 2 3/8" 6' 1 7/16" 8' 0 1/2" 9' 11 1/2" 11' 10 9/16" 13' 9 5/8"`
  porch                             | "--length 20ft --width 14ft --pitch 6 --east 10 --west 10 --overhang 12"
    | `9 equal bays of 1' 3 7/16"`
    | `4' 2 3/8" 5' 5 7/8" 6' 9 5/16" 8' 0 13/16" 9' 4 1/4" 10' 7 3/4" 11' 11 3/16" 13' 2 11/16" 14' 6 1/8" 15' 9 5/8"`
  turned                            | "--length 10ft --width 18ft --pitch 8 --east 7 --north 9 --spacing 19.2"
    | `6 equal bays of 1' 6 3/8"`
    | `4' 8" 6' 2 3/8" 7' 8 3/4" 9' 3 1/8" 10' 9 1/2" 12' 3 7/8" 13' 10 1/4"`
  raised
    | "--length 12ft6in --width 9ft --pitch 6 --east 9 --west 9 --overhang 16 --spacing 24 --even-overhang"
    | `4 equal bays of 1' 10 3/16"` | `2' 6 11/16" 4' 4 13/16" 6' 3" 8' 1 3/16" 9' 11 5/16"`
  exact                             | "--length 12ft --width 8ft --pitch 8" | `3 equal bays of 1' 4"`
    | `4' 0" 5' 4" 6' 8" 8' 0"`
}

test "--equal-bays spreads the commons, and the summary counts their bays" with scenarios {
  with_tool(() => {
    for roof in Spread.all {
      expect about_bays("{roof.arguments} --equal-bays")
        == "Its commons make {roof.bays}. | {roof.marks}"
    }
  })
}

// Six bays of 16 11/16" and one of 20" would be nearer to 16".
test "equal bays are never wider than the spacing" with scenarios {
  with_tool(() => {
    expect list_for("--equal-bays --length 16ft4in --width 8ft --pitch 8")
      .contains(`Its commons make 7 equal bays of 1' 2 5/16".`)
    expect about_bays("--equal-bays --length 9ft8in --width 8ft --pitch 8")
      == `Its commons make 2 equal bays of 10". | 4' 0" 4' 10" 5' 8"`
  })
}

test "--equal-bays changes nothing if there's nothing to spread, or no room to" with scenarios {
  with_tool(() => {
    for roof in [
      "--length 9ft",
      "--length 9ft4in",
      "--length 8ft",
      "--length 8ft1in",
      "--length 8ft4-1/4in --spacing 2",  // Two bays are too wide, and three would overlap.
    ] {
      plain = "{roof} --width 8ft --pitch 8"
      expect list_for("{plain} --equal-bays") == list_for(plain)
    }
  })
}

test "the whole list, for a bay that's too wide, but has no room for a common" with scenarios {
  with_tool(() => {
    list = list_for("--length 3ft10 --width 3ft --pitch 6 --rafter 5.5 --spacing 8 --equal-bays")
    expect list.bytes == wide_bay
  })
}

// ---- Refusals ----

const overhang_advice: Text = "It could be framed with a shorter --overhang, or without "
  + "--even-overhang, so that only the steeper faces get less.\n"

// `fits_if_level` is whether the roof could be framed without --even-overhang.
table Refused | fits_if_level: Bool | arguments: Str | reason: Str | advice: Str {
  overlap     | false               | "--length 30ft --width 20ft --pitch 6 --spacing 1"
    | `Rafters that are 1 1/2" thick would overlap on 1" centers.`
    | "Widen --spacing, or use a thinner --rafter."

  // It mustn't say that rafters would overlap on their own thickness.
  barely      | false               | "--length 30ft --width 20ft --pitch 6 --spacing 1.49"
    | `Rafters that are 1 1/2" thick would overlap on centers just under that.`
    | "Widen --spacing, or use a thinner --rafter."
  outside     | true                | "--length 20ft --width 6ft --pitch 4 --east 12 --overhang 24 --even-overhang"
    | `The east face reaches the peak 4" outside its wall, so its rafters have nothing to sit on.`
    | "Shorten --overhang, or lower the east pitch."

  // On level plates, this roof is only refused for a jack, which is the last thing that's tried.
  far_outside | false
    | "--length 30ft --width 20ft --pitch 1 --east 24 --overhang 24 --even-overhang"
    | `The east face reaches the peak 1' 6" outside its wall, so its rafters have nothing to sit on.`
    | "Shorten --overhang, or lower the east pitch."
  over        | true                | "--length 20ft --width 8ft --pitch 3 --east 9 --overhang 24 --even-overhang"
    | "The east face reaches the peak right over its wall, so its rafters have nothing to sit on."
    | "Shorten --overhang, or lower the east pitch."
  ridge       | false               | "--length 30ft --width 20ft --pitch 6 --north 240 --south 0.5"
    | `The north face reaches the peak only 1/2" in from its wall, so the ridge board leaves no room for its rafters.`
    | "Lower the north pitch, raise the one opposite, or use a thinner --ridge."
  common      | true                | "--length 20ft --width 8ft3in --pitch 4 --east 12 --overhang 24 --even-overhang"
    | `The east face reaches the peak so near its wall that the north face's first common is centered 1/2" from their corner. It has to be more than 3/4" away for all of it to cross the north wall.`
    | "Shorten --overhang, lower the east pitch, or use a thinner --rafter."
  moved       | true
    | "--length 20ft --width 20in --pitch 9 --east 12 --hip 2-1/2 --overhang 24 --even-overhang"
    | `The east face is steeper than the south face, which moves their hip along its wall. Its first common is centered 10" from their corner, and has to be more than 10 1/4" away for the hip to cross the wall beside it.`
    | "Shorten --overhang, lower the east pitch, or use a thinner --hip or --rafter."
  hip         | false               | "--length 30ft --width 20ft --pitch 1 --east 60"
    | `The east face reaches the peak so soon that the north face's first common is centered 2" from their corner. It has to be more than 2 1/4" away for the hip to cross the wall beside it.`
    | "Lower the east pitch, or use a thinner --hip or --rafter."
  steep       | false               | "--length 30ft --width 20ft --pitch 1 --east 24"
    | "The east face is so much steeper than the south face that its longest jack would run into the south face's common before it met the hip."
    | "Bring the two pitches closer, widen --spacing, or use a thinner --rafter."

  // It mustn't blame pitches that are equal.
  crowded     | false               | "--length 20ft3in --width 20ft --pitch 6 --spacing 3-1/2 --rafter 3-1/2"
    | "The rafters are so close together that the north face's longest jack would run into the west face's common before it met the hip."
    | "Widen --spacing, or use a thinner --rafter."
}

test "an impossible roof gets a reason and advice, and no list" with scenarios {
  with_tool(() => {
    for roof in Refused.all {
      explanation = "hiproof: this roof can't be framed.\n{roof.reason}\n{roof.advice}\n"
      stderr = if roof.fits_if_level { explanation + overhang_advice } else { explanation }
      expect run_command(roof.arguments) == CommandResult { exit_code: 1, stderr }

      level = run_command(roof.arguments.replace(" --even-overhang", ""))
      expect level.exit_code == if roof.fits_if_level { 0 } else { 1 }
    }
  })
}

test "a refusal suggests a shorter overhang, even if it blames something else" with scenarios {
  with_tool(() => {
    roof = "--length 4ft6 --width 24ft --north 12 --east 12 --south 8 --west 3 "
      + "--spacing 24 --rafter 3.5 --hip 3.5 --even-overhang"
    run = run_command("{roof} --overhang 16")
    expect run.exit_code == 1 and run.stderr.ends_with("--hip or --rafter.\n{overhang_advice}")
    expect run_command("{roof} --overhang 10").exit_code == 0
  })
}

// The common is centered just where it's needed, 3 9/32" from the corner.
test "a refusal's figures agree with it when they're halfway between sixteenths" with scenarios {
  with_tool(() => {
    run = run_command("--length 20ft --width 8.75in --pitch 6 --west 8 --rafter 1-9/16 --hip 3-1/8")
    expect run.stderr.contains(`centered 3 1/4" from their corner. It has to be more than 3 1/4"`)
  })
}

// ---- Roofs that are exactly on a rule's edge ----

test "a ridge board or a hip's top cut that's exactly at a wall is refused" with scenarios {
  with_tool(() => {
    for (roof, width, narrower, advice) in [
      ("--pitch 1 --north 10 --ridge 5.5", "2ft6-1/4", "2ft6.249", "thinner --ridge"),
      ("--pitch 3 --east 4 --west 4 --hip 3", "8.4in", "8.399in", "thinner --hip"),
    ] {
      run = run_command("--length 20ft --width {width} {roof}")
      expect run.exit_code == 1 and run.stderr.contains(advice)
      expect run == run_command("--length 20ft --width {narrower} {roof}")
    }

    expect list_for("--length 20ft --width 2ft7 --pitch 1 --north 10 --ridge 5.5")
      .contains(`13 commons: length 1/16", heel 1/16"`)
  })
}

test "a jack may touch the next face's common, but not overlap it" with scenarios {
  with_tool(() => {
    for width in ["17ft", "18ft"] {
      roof = "--length 24ft --width {width} --pitch 3.5 --east 12 --west 12 "
        + "--spacing 6 --rafter 3.5 --ridge 2"
      expect list_for("{roof} --hip 6.25").contains("jacks at the south-east corner")
      for hip in ["6.24", "6.249999"] {
        run = run_command("{roof} --hip {hip}")
        expect run.exit_code == 1 and run.stderr.contains("longest jack would run into")
      }
    }
  })
}

test "a jack's short point has to be above the eave, by however little" with scenarios {
  with_tool(() => {
    roof = "--length 18ft10 --width 14ft10 --pitch 3 --east 4 --west 4"
    for (hip, scraps) in [("2.5", 0), ("2.499999", 4)] {
      rows = list_for("{roof} --hip {hip}").lines().map(line => line.words().list().join(" "))
      expect rows.count(row => row == `2 3/4" 2 1/16" 0" 2 1/16"`) == scraps
    }
  })
}

test "a jack whose long point is exactly over the wall's outside has no seat" with scenarios {
  with_tool(() => {
    for pitches in ["--pitch 6 --west 8", "--pitch 9 --west 12"] {
      for (hip, heel) in [("2.5", " no seat"), ("2.499999", ` 0"`)] {
        list = list_for("--length 20ft --width 14ft6 {pitches} --overhang 12 --hip {hip}")
        expect list.lines().first_where(line => line.trim().starts_with(`1 1/4"`)) is some(row)
          and row.ends_with(heel)
      }
    }
  })
}

test "the whole list, for jacks whose long points are exactly over the walls" with scenarios {
  with_tool(() => {
    list = list_for("--length 20ft --width 14ft6 --pitch 6 --west 8 --overhang 12 --hip 2.5")
    expect list.bytes == no_seat
  })
}

test "a hip whose side just reaches its own common has two cuts, at any width" with scenarios {
  with_tool(() => {
    for width in ["11ft", "12ft"] {
      roof = "--length 24ft --width {width} --pitch 3 --east 4 --west 4 --rafter 3.6"
      expect list_for("{roof} --hip 1").count("Its top is two cuts") == 4
      expect list_for("{roof} --hip 0.999999").count("Its top is one cut") == 4
    }
  })
}

test "the whole list, for hips whose sides just reach their own commons" with scenarios {
  with_tool(() => {
    list = list_for("--length 14ft --width 11ft --pitch 3 --east 4 --west 4 --rafter 3.6 --hip 1")
    expect list.bytes == two_cuts
  })
}
