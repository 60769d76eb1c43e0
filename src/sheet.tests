// Reads a printed cutting list back, line by line, so that the tests see what a carpenter sees.
//
// The words, such as which way a hip is shifted, come from the print alone. Each figure has to be
// the nearest one to the number that it was printed from, and the sheet then keeps that number.
// Rounded figures would only go together to within an inch or so, which would hide most mistakes.
// Nothing is built from the figures at the ridge, so the sheet keeps those as they're printed.

import ./framing { CornerJacks, FaceFraming, Framing, Hip, Plate, RidgeBoard }
import ./hip { Backing }
import ./hip_cuts { Edge, Place }
import ./measure { Inches }
import ./report
import ./ridge_joint { Timber, Trim }
import ./roof { Face, Roof, neighbors }

// The `Its commons make` line, as it's printed.
pub data ListedBays { count: Int, width: F64 }

pub data ListedRidge {
  start_wall: Face,
  end_wall: Face,
  length: F64,
  peak: F64,
  board: RidgeBoard,
  bays: ListedBays?,
}

// One column of a hip's table.
pub data ListedSide {
  face: Face,
  edge: Edge,
  wall: Face,
  wall_crossing: F64,  // from the corner, along `wall`
  backing: Backing,
}

// A hip's `It sits on` line, as it's printed.
pub data ListedSeat { plate: Face, less: F64, side: Face }

pub data ListedHip {
  near: ListedSide,
  far: ListedSide,
  length: F64,
  shift: F64,              // toward the near side's face
  one_cut_against: Face?,  // none if its top is two cuts
  seat: ListedSeat?,
}

pub data Sheet {
  ridge: ListedRidge,
  eave_drop: F64,
  faces: List<FaceFraming>,
  hips: List<ListedHip>,
  above_board: List<F64>,  // for each face's commons, as it's printed
  trims: List<Trim>,
  cuts_plates_to_hips: Bool,  // whether the key says to, and not to leave their ends square
}

fn whole_number(text: Str) -> F64 { F64(text.parse_digits(10) else panic("not a number")) }

// Reads a length such as -1' 2 1/8".
pub fn inches_in(printed: Str) -> F64 {
  expect printed.ends_with(`"`)
  var inches = 0.0
  for word in printed.trim_prefix("-").trim_suffix(`"`).words() {
    inches += if word.strip_suffix("'") is some(feet) {
      whole_number(feet) * 12.0
    } else if word.cut('/') is (above, some(below)) {
      whole_number(above) / whole_number(below)
    } else {
      whole_number(word)
    }
  }

  if printed.starts_with("-") { -inches } else { inches }
}

fn check_length(printed: Str, inches: F64) {
  expect (inches_in(printed) - inches).abs() <= 1.0 / 32.0
}

fn check_angle(printed: Str, radians: F64) {
  degrees = printed.strip_suffix("°")?.to_float() else panic("not an angle")
  expect (degrees - radians.to_degrees()).abs() <= 0.05 + 1e-12
}

pub fn face_named(name: Str) -> Face { Face.from_name(name) else panic("not a face") }

// The face that meets `face` at a corner such as north-east.
fn other_face_at(corner: Str, face: Face) -> Face {
  faces = corner.split('-').map(face_named)
  expect faces.size == 2 and faces.has(face)
  expect faces[0] is :north | :south and faces[1] is :east | :west
  if faces[0] == face { faces[1] } else { faces[0] }
}

// The parts of `line` that stand where `pattern` has a _, or none if the rest doesn't match.
pub fn blanks_in(line: Str, pattern: Str) -> List<Text>? {
  words = pattern.split_text("_")
  var rest = try line.strip_prefix(words[0]), blanks = List<Text>()
  for following in words[1..] {
    (blank, after) = if following.is_empty() { (rest, some("")) } else { rest.cut_text(following) }
    blanks.push(blank)
    rest = try after
  }

  if rest.is_empty() { blanks } else { none }
}

fn is_raised(roof: Roof) -> Bool {
  pitches = Face.all.map(face => roof.pitch(face))
  roof.even_overhang and roof.overhang != 0 and pitches.min() != pitches.max()
}

type Reader { lines: List<Text>, next: Size = 0 }

fn Reader.line_if(edit self, pattern: Str) -> List<Text>? {
  blanks = try blanks_in(@lines[@next], pattern)
  @next += 1
  blanks
}

fn Reader.line(edit self, pattern: Str) -> List<Text> {
  expect blanks_in(@lines[@next], pattern) is not none
  @line_if(pattern) else panic("it just matched")
}

// Reads a row of a table.
fn Reader.cells(edit self) -> List<Text> {
  @line("    _")[0]
    .split_text("  ")
    .filter(cell => not cell.is_blank())
    .map(cell => "{cell.trim()}")
}

fn Reader.bays(edit self) -> ListedBays? {
  line = try @line_if("  Its commons make _ equal bays of _.")
  ListedBays { count: line[0].to_int() else panic("not a number"), width: inches_in(line[1]) }
}

fn Reader.summary(edit self, roof: Roof, framing: Framing) -> ListedRidge {
  Framing { ridge, board, eave_drop, .. } = framing
  size = @line("ROOF  _ west to east by _ south to north")
  check_length(size[0], F64(roof.length))
  check_length(size[1], F64(roof.width))

  rafters = @line("  Rafters are _ thick, on _ centers.")
  check_length(rafters[0], F64(roof.rafter_thickness))
  check_length(rafters[1], F64(roof.spacing))

  ends = if ridge.length == 0.0 {
    @line("  The hips meet at a point, so the ridge board is only a block, set _ to _.")
  } else {
    line = @line("  The ridge runs _ to _, for _ between the hip lines.")
    check_length(line[2], ridge.length)
    line
  }

  bays = @bays()
  cut = @line("  Cut the _ ridge board _ long.")
  check_length(cut[0], F64(roof.ridge_thickness))
  check_length(cut[1], board.length)
  check_length(
    @line("  It starts _ in from the {ends[0]} wall, in line with that face's common.")[0],
    board.start,
  )

  walls = if is_raised(roof) { "lowest walls" } else { "walls" }
  check_length(@line("  From the rafters' tops at the {walls}, the peak is _ up,")[0], ridge.peak)

  heights = @line("  the ridge board's top is _ up, and the eaves are _ down.")
  check_length(heights[0], board.height)
  check_length(heights[1], eave_drop)
  ListedRidge {
    start_wall: face_named(ends[0]),
    end_wall: face_named(ends[1]),
    length: ridge.length,
    peak: ridge.peak,
    board,
    bays,
  }
}

fn Reader.jacks(edit self, face: Face, row: CornerJacks) {
  if row.jacks.is_empty() {
    expect other_face_at(@line("  No jacks at the _ corner")[0], face) == row.neighbor
    return
  }

  noun = if row.jacks.size == 1 { "jack" } else { "jacks" }
  heading = @line("  {row.jacks.size} {noun} at the _ corner: miter _, bevel _")
  expect other_face_at(heading[0], face) == row.neighbor
  check_angle(heading[1], row.cut.miter)
  check_angle(heading[2], row.cut.bevel)
  expect @cells() == ["center", "long", "short", "heel"]

  for jack in row.jacks {
    [center, long, short, heel] = @cells() else panic("not a jack")
    check_length(center, jack.center)
    check_length(long, jack.long)
    check_length(short, jack.short)
    if jack.heel is some(inches) { check_length(heel, inches) } else { expect heel == "no seat" }
  }
}

fn Reader.plate(edit self, face: Face, plate: Plate) {
  line = @line_if("  Raise its plate _, between _ and _ from the _ corner.") else {
    check_length(`0"`, plate.raise)
    return
  }

  expect inches_in(line[0]) > 0.0 and other_face_at(line[3], face) == neighbors(face).0
  check_length(line[0], plate.raise)
  check_length(line[1], plate.start)
  check_length(line[2], plate.end)
}

fn Reader.face(edit self, roof: Roof, framed: FaceFraming) {
  FaceFraming { face, overhang, plate, commons, corners } = framed
  title = @line("{face.name.upper_ascii()} FACE  _ in 12, overhang _")
  expect Inches.read(title[0]) == roof.pitch(face)
  check_length(title[1], overhang)
  @plate(face, plate)

  noun = if commons.centers.size == 1 { "common" } else { "commons" }
  cut = @line("  {commons.centers.size} {noun}: length _, heel _, miter _, no bevel")
  check_length(cut[0], commons.length)
  check_length(cut[1], commons.heel)
  check_angle(cut[2], commons.miter)
  expect other_face_at(@line("  centered from the _ corner at")[0], face) == neighbors(face).0

  var marks = List<Text>()
  while marks.size < commons.centers.size { marks.append(@cells()) }
  for i, mark in marks { check_length(mark, commons.centers[i]) }
  for row in corners { @jacks(face, row) }
}

fn Reader.shift(edit self, hip: Hip) -> F64 {
  if @line_if("  Center it on the hip line.") is not none { return 0.0 }

  [distance, toward] =
    @line("  Shift it _ off the hip line, toward the _ face.") else panic("it has two blanks")
  inches = hip.place.side.shift().abs()
  expect inches > 0.0 and distance != `0"`
  check_length(if distance == `less than 1/32"` { `0"` } else { distance[..] }, inches)
  expect [hip.face, hip.neighbor].has(face_named(toward))
  if face_named(toward) == hip.face { inches } else { -inches }
}

// Reads a row of a hip's table, and checks each side's cell.
fn Reader.sides(edit self, label: Str, sides: [ListedSide], check: fn(Str, ListedSide)) {
  cells = @cells()
  expect cells.size == 3 and cells[0] == label
  for i, side in sides { check(cells[i + 1], side) }
}

fn side_of(face: Face, place: Place) -> ListedSide {
  ListedSide {
    face,
    edge: place.edge(),
    wall: face,  // unless the table names another
    wall_crossing: place.side.heel_mark(),
    backing: place.side.backing(),
  }
}

fn Reader.seat(edit self) -> ListedSeat? {
  line = try @line_if("  It sits on the _ plate. Leave _ less above the seat on its _ side.")
  expect inches_in(line[1]) > 0.0
  ListedSeat { plate: face_named(line[0]), less: inches_in(line[1]), side: face_named(line[2]) }
}

fn Reader.hip(edit self, roof: Roof, hip: Hip) -> ListedHip {
  title = @line("_ HIP  _ thick, _ from point to point")
  expect other_face_at(title[0].lower_ascii(), hip.face) == hip.neighbor
  check_length(title[1], F64(roof.hip_thickness))
  check_length(title[2], hip.place.overall_length())

  shift = @shift(hip)
  one_cut = @line_if("  Its top is one cut, against the _ face's common.")
  if one_cut is none {
    _ = @line("  Its top is two cuts that meet in a point, between two commons.")
  }

  seat = @seat()
  var sides = [side_of(hip.face, hip.place), side_of(hip.neighbor, hip.place.opposite())]
  expect @cells() == sides.map(side => "{side.face.name} side")
  @sides("length", sides, (cell, side) => check_length(cell, side.edge.length))
  @sides("heel", sides, (cell, side) => check_length(cell, side.edge.heel))
  if is_raised(roof) {
    ["wall crossed", near, far] = @cells() else panic("not the walls that are crossed")
    sides[0].wall = face_named(near)
    sides[1].wall = face_named(far)
  }

  @sides(
    "corner to side, along wall",
    sides,
    (cell, side) => check_length(cell, side.wall_crossing),
  )
  @sides("top miter", sides, (cell, side) => check_angle(cell, side.edge.top.miter))
  @sides("top bevel", sides, (cell, side) => check_angle(cell, side.edge.top.bevel))
  @sides("tail miter", sides, (cell, side) => check_angle(cell, side.edge.tail.miter))
  @sides("tail bevel", sides, (cell, side) => check_angle(cell, side.edge.tail.bevel))
  @sides("backing bevel", sides, (cell, side) => check_angle(cell, side.backing.angle))
  @sides("backing, across the top", sides, (cell, side) => check_length(cell, side.backing.width))
  @sides("backing, down the side", sides, (cell, side) => check_length(cell, side.backing.depth))
  ListedHip {
    near: sides[0],
    far: sides[1],
    length: hip.place.overall_length(),
    shift,
    one_cut_against: one_cut.map(blanks => face_named(blanks[0])),
    seat,
  }
}

// Reads how far a face's commons are set above the ridge board's top.
fn Reader.above_board(edit self, framed: FaceFraming) -> F64 {
  noun = if framed.commons.centers.size == 1 { "common" } else { "commons" }
  place = @line("  Set the {framed.face.name} face's {noun} _ the ridge board's top.")[0]
  if place == "flush with" { return 0.0 }

  (distance, some(way)) = place.cut_last(' ') else panic("it's a distance and a direction")
  expect inches_in(distance) > 0.0 and way is "above" | "below"
  if way == "above" { inches_in(distance) } else { -inches_in(distance) }
}

fn timber_named(name: Str) -> Timber {
  if name == "ridge board" { return :board }
  :common(face_named(name.strip_suffix(" face's common") else panic("not a timber")))
}

// Trims go by the face that's stood above, and then by the timber.
fn rank(trim: Trim) -> (Int, Int) {
  (Int(trim.face), if trim.timber is :common(own) { Int(own) } else { -1 })
}

fn Reader.trims(edit self) -> List<Trim> {
  var trims = List<Trim>()
  while @line_if("  Trim _ off the _, where it stands above the _ face.") is some(blanks) {
    trim = Trim {
      timber: timber_named(blanks[1]),
      face: face_named(blanks[2]),
      amount: inches_in(blanks[0]),
    }

    expect trim.amount > 0.0 and trims.all(earlier => rank(earlier) < rank(trim))
    trims.push(trim)
  }

  if trims.is_empty() { _ = @line("  Nothing needs trimming.") }
  trims
}

// Prints a roof's list and reads it back. Every line above the key has to be accounted for.
pub fn Sheet.of(roof: Roof, framing: Framing) -> Sheet {
  var reader = Reader { lines: report.cutting_list(roof, framing).lines().map(line => "{line}") }
  ridge = reader.summary(roof, framing)
  for framed in framing.faces {
    _ = reader.line("")
    reader.face(roof, framed)
  }

  var hips = List<ListedHip>()
  for hip in framing.hips {
    _ = reader.line("")
    hips.push(reader.hip(roof, hip))
  }

  _ = reader.line("")
  _ = reader.line("AT THE RIDGE")
  above_board = framing.faces.map(framed => reader.above_board(framed))
  trims = reader.trims()

  _ = reader.line("")
  _ = reader.line("HOW TO READ THIS")
  key = reader.lines[reader.next..].map(line => line.trim()).join(" ")
  Sheet {
    ridge,
    eave_drop: framing.eave_drop,
    faces: framing.faces,
    hips,
    above_board,
    trims,
    cuts_plates_to_hips: key.contains("cut its end flush with the hip's side on that face"),
  }
}
