// Writes the cutting list.
//
// A function that's named for a line returns it with no indent or line break, or none if this list
// doesn't have it. A section or a table is whole lines, each with its break.

import unicode { Align }
import ./format { angle, length, rounds_to_nothing }
import ./framing { Commons, CornerJacks, FaceFraming, Framing, Hip, Plate }
import ./hip_cuts { Place }
import ./key
import ./measure { Dimension }
import ./ridge { Ridge }
import ./ridge_joint { Trim }
import ./roof { Face, Roof, neighbors }

const marks_per_line = 6

// Writes lines to go under a heading, and leaves out any that are none.
fn indented(lines: [Text?]) -> Text { lines.filter_map(line => "  {try line}\n").join("") }

// Lines up the rows' cells, to the right after the first `labels` of them.
fn table_of(rows: [List<Text>], labels: Size) -> Text {
  alignments = List.filled_by(rows[0].size, i => if i < labels { Align.left } else { Align.right })
  unicode.format_table(rows, alignments).lines().map(line => "    {line}\n").join("")
}

fn given(dimension: Dimension) -> Text { length(F64(dimension)) }

fn corner_name(a: Face, b: Face) -> Text {
  if a is :north | :south { "{a.name}-{b.name}" } else { "{b.name}-{a.name}" }
}

fn ridge_line(ridge: Ridge) -> Text {
  (start, end) = neighbors(ridge.sides.0)
  if ridge.length == 0.0 {
    "The hips meet at a point, so the ridge board is only a block, set {start.name} to {end.name}."
  } else {
    "The ridge runs {start.name} to {end.name}, for {length(ridge.length)} between the hip lines."
  }
}

fn bays_line(ridge: Ridge) -> Text? {
  width = try ridge.equal_bay
  "Its commons make {ridge.commons.size - 1} equal bays of {length(width)}."
}

fn summary(roof: Roof, framing: Framing) -> Text {
  Framing { ridge, board, eave_drop, .. } = framing
  start = neighbors(ridge.sides.0).0
  walls = if roof.has_raised_plates() { "lowest walls" } else { "walls" }
  "ROOF  {given(roof.length)} west to east by {given(roof.width)} south to north\n" + indented([
    "Rafters are {given(roof.rafter_thickness)} thick, on {given(roof.spacing)} centers.",
    ridge_line(ridge),
    bays_line(ridge),
    "Cut the {given(roof.ridge_thickness)} ridge board {length(board.length)} long.",
    "It starts {length(board.start)} in from the {start.name} wall, in line with that face's common.",
    "From the rafters' tops at the {walls}, the peak is {length(ridge.peak)} up,",
    "the ridge board's top is {length(board.height)} up, and the eaves are {length(eave_drop)} down.",
  ])
}

fn plate_line(face: Face, plate: Plate) -> Text? {
  if rounds_to_nothing(plate.raise) { return none }
  "Raise its plate {length(plate.raise)}, between {length(plate.start)} and {length(plate.end)} "
    + "from the {corner_name(face, neighbors(face).0)} corner."
}

fn commons_section(face: Face, commons: Commons) -> Text {
  marks = commons.centers.chunks(marks_per_line).map(line => line.map(length))
  "  {commons.centers.size.with_noun("common", "commons")}: length {length(commons.length)}, "
    + "heel {length(commons.heel)}, miter {angle(commons.miter)}, no bevel\n"
    + "  centered from the {corner_name(face, neighbors(face).0)} corner at\n"
    + table_of(marks, labels: 0)
}

fn jacks_section(face: Face, row: CornerJacks) -> Text {
  corner = corner_name(face, row.neighbor)
  if row.jacks.is_empty() { return "  No jacks at the {corner} corner\n" }

  var rows: List<List<Text>> = [["center", "long", "short", "heel"]]
  for jack in row.jacks {
    heel = jack.heel.map(length) else "no seat"
    rows.push([length(jack.center), length(jack.long), length(jack.short), heel])
  }

  "  {row.jacks.size.with_noun("jack", "jacks")} at the {corner} corner: "
    + "miter {angle(row.cut.miter)}, bevel {angle(row.cut.bevel)}\n"
    + table_of(rows, labels: 0)
}

fn face_section(roof: Roof, framed: FaceFraming) -> Text {
  face = framed.face
  pitch = roof.pitch(face).text().without_trailing_zeros()
  "{face.name.upper_ascii()} FACE  {pitch} in 12, overhang {length(framed.overhang)}\n"
    + indented([plate_line(face, framed.plate)])
    + commons_section(face, framed.commons)
    + framed.corners.map(row => jacks_section(face, row)).join("")
}

fn shift_line(hip: Hip) -> Text {
  side = hip.place.side
  if side.slope == side.other { return "Center it on the hip line." }
  toward = if side.shift() > 0.0 { hip.face } else { hip.neighbor }
  shift = side.shift().abs()
  distance = if rounds_to_nothing(shift) { "less than 1/32\"" } else { length(shift) }
  "Shift it {distance} off the hip line, toward the {toward.name} face."
}

fn top_line(hip: Hip) -> Text {
  if hip.place.misses_own_common() {
    "Its top is one cut, against the {hip.neighbor.name} face's common."
  } else if hip.place.opposite().misses_own_common() {
    "Its top is one cut, against the {hip.face.name} face's common."
  } else {
    "Its top is two cuts that meet in a point, between two commons."
  }
}

fn seat_line(hip: Hip) -> Text? {
  (steeper, shallower, less) = if hip.place.side.step > 0.0 {
    (hip.face, hip.neighbor, hip.place.side.opposite().less_above_seat())
  } else {
    (hip.neighbor, hip.face, hip.place.side.less_above_seat())
  }

  if rounds_to_nothing(less) { return none }
  "It sits on the {steeper.name} plate. "
    + "Leave {length(less)} less above the seat on its {shallower.name} side."
}

fn walls_row(hip: Hip) -> List<Text> {
  near = if hip.place.side.misses_own_wall() { hip.neighbor } else { hip.face }
  far = if hip.place.side.opposite().misses_own_wall() { hip.face } else { hip.neighbor }
  ["wall crossed", near.name, far.name]
}

fn hip_section(roof: Roof, hip: Hip) -> Text {
  places = [hip.place, hip.place.opposite()]
  var rows: List<List<Text>> = [
    ["", "{hip.face.name} side", "{hip.neighbor.name} side"],
    hip_row("length", places, place => length(place.edge().length)),
    hip_row("heel", places, place => length(place.edge().heel)),
  ]
  if roof.has_raised_plates() { rows.push(walls_row(hip)) }
  rows += [
    hip_row("corner to side, along wall", places, place => length(place.side.heel_mark())),
    hip_row("top miter", places, place => angle(place.edge().top.miter)),
    hip_row("top bevel", places, place => angle(place.edge().top.bevel)),
    hip_row("tail miter", places, place => angle(place.edge().tail.miter)),
    hip_row("tail bevel", places, place => angle(place.edge().tail.bevel)),
    hip_row("backing bevel", places, place => angle(place.side.backing().angle)),
    hip_row("backing, across the top", places, place => length(place.side.backing().width)),
    hip_row("backing, down the side", places, place => length(place.side.backing().depth)),
  ]

  "{corner_name(hip.face, hip.neighbor).upper_ascii()} HIP  {given(roof.hip_thickness)} "
    + "thick, {length(hip.place.overall_length())} from point to point\n"
    + indented([shift_line(hip), top_line(hip), seat_line(hip)])
    + table_of(rows, labels: 1)
}

fn hip_row(label: Str, places: [Place], cell: fn(Place) -> Text) -> List<Text> {
  var row: List<Text> = [label]
  for place in places { row.push(cell(place)) }
  row
}

fn set_line(framed: FaceFraming) -> Text {
  Commons { centers, above_board, .. } = framed.commons
  noun = if centers.size > 1 { "commons" } else { "common" }
  place = if rounds_to_nothing(above_board) {
    "flush with"
  } else if above_board > 0.0 {
    "{length(above_board)} above"
  } else {
    "{length(-above_board)} below"
  }

  "Set the {framed.face.name} face's {noun} {place} the ridge board's top."
}

fn trim_line(trim: Trim) -> Text {
  timber: Text = match trim.timber {
    :board => "ridge board"
    :common(face) => "{face.name} face's common"
  }

  "Trim {length(trim.amount)} off the {timber}, where it stands above the {trim.face.name} face."
}

fn ridge_section(framing: Framing) -> Text {
  var lines = framing.faces.map(set_line) + framing.trims.map(trim_line)
  if framing.trims.is_empty() { lines.push("Nothing needs trimming.") }
  "AT THE RIDGE\n" + indented(lines.map(line => some(line)))
}

pub fn cutting_list(roof: Roof, framing: Framing) -> Text {
  var sections: List<Text> = [summary(roof, framing)]
  for framed in framing.faces { sections.push(face_section(roof, framed)) }
  for hip in framing.hips { sections.push(hip_section(roof, hip)) }
  sections.push(ridge_section(framing))
  sections.push(key.section(roof))
  sections.join("\n")
}
