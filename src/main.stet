// The command: reads a roof from the options, and prints its cutting list.

import cli
import io
import ./framing
import ./measure
import ./report
import ./roof { Face, Pitches, Roof }

// Prints a cutting list for a hip roof on a rectangular building.
// Write a length like 24ft, 24ft6-1/2in, 1-1/2 or 1.5. A bare number is inches.
// A pitch is the inches of rise in a foot, like 6, 7.5 or 6/12.
data Options {
  length: Text,            // from west to east, over the outsides of the wall plates
  width: Text,             // from south to north
  pitch: Text?,            // of each face that isn't given its own
  north: Text?,            // the north face's pitch
  east: Text?,             // the east face's pitch
  south: Text?,            // the south face's pitch
  west: Text?,             // the west face's pitch
  spacing: Text = "16",    // of the rafters, center to center
  overhang: Text = "0",    // measured level, on the shallowest face
  even_overhang: Bool,     // give every face that overhang, and raise the steeper ones' plates
  equal_bays: Bool,        // spread the ridge's commons evenly, at no more than --spacing
  rafter: Text = "1-1/2",  // the thickness of the commons and jacks
  hip: Text = "1-1/2",     // the thickness of the hips
  ridge: Text = "1-1/2",   // the thickness of the ridge board
}

Options is cli.Cli {
  length as "--length LENGTH",
  width as "--width LENGTH",
  pitch as "--pitch PITCH",
  north as "--north PITCH",
  east as "--east PITCH",
  south as "--south PITCH",
  west as "--west PITCH",
  spacing as "--spacing LENGTH",
  overhang as "--overhang LENGTH",
  even_overhang as "--even-overhang",
  equal_bays as "--equal-bays",
  rafter as "--rafter LENGTH",
  hip as "--hip LENGTH",
  ridge as "--ridge LENGTH"
}

// The options that take no value.
const flags: [Literal] = ["--even-overhang", "--equal-bays"]

type BadOption { message: Text }

// Reads one option's value, and names the option if that fails.
fn option<T>(name: Str, text: Str, parse: fn(Str) -> T fails measure.Problem) -> T {
  parse(text) catch problem {
    fail BadOption { message: "--{name} {text} {problem.message}" }
  }
}

// Whether each of the roof's measurements is exactly what was typed for it.
spec fn is_as_typed(roof: Roof, options: Options) -> Bool {
  measure.is_length(options.length.bytes, roof.length.units)
    and measure.is_length(options.width.bytes, roof.width.units)
    and is_pitch_as_typed(roof.pitches.north, options.north, options.pitch)
    and is_pitch_as_typed(roof.pitches.east, options.east, options.pitch)
    and is_pitch_as_typed(roof.pitches.south, options.south, options.pitch)
    and is_pitch_as_typed(roof.pitches.west, options.west, options.pitch)
    and measure.is_length(options.overhang.bytes, roof.overhang.units)
    and roof.even_overhang == options.even_overhang
    and roof.equal_bays == options.equal_bays
    and measure.is_length(options.spacing.bytes, roof.spacing.units)
    and measure.is_length(options.rafter.bytes, roof.rafter_thickness.units)
    and measure.is_length(options.hip.bytes, roof.hip_thickness.units)
    and measure.is_length(options.ridge.bytes, roof.ridge_thickness.units)
}

spec fn is_pitch_as_typed(pitch: measure.Pitch, own: Text?, usual: Text?) -> Bool {
  (own else usual) is some(text) and measure.is_pitch(text.bytes, pitch.units)
}

fn read_roof(options: Options) -> Roof {
  claim if succeeds { is_as_typed(result, options) }

  usual = if options.pitch is some(text) {
    some(option("pitch", text, measure.pitch))
  } else {
    none
  }

  Roof {
    length: option("length", options.length, measure.wall),
    width: option("width", options.width, measure.wall),
    pitches: Pitches {
      north: pitch_of(:north, options.north, usual),
      east: pitch_of(:east, options.east, usual),
      south: pitch_of(:south, options.south, usual),
      west: pitch_of(:west, options.west, usual),
    },
    overhang: option("overhang", options.overhang, measure.distance),
    spacing: option("spacing", options.spacing, measure.dimension),
    rafter_thickness: option("rafter", options.rafter, measure.dimension),
    hip_thickness: option("hip", options.hip, measure.dimension),
    ridge_thickness: option("ridge", options.ridge, measure.dimension),
    even_overhang: options.even_overhang,
    equal_bays: options.equal_bays,
  }
}

fn pitch_of(face: Face, own: Text?, usual: measure.Pitch?) -> measure.Pitch {
  if own is some(text) { return option(face.name, text, measure.pitch) }
  usual else fail BadOption {
    message: "the {face.name} face needs a pitch. Give --{face.name} or --pitch",
  }
}

// cli's `reject_repeats` only covers the options that take a value.
fn repeated_flag() -> Literal? {
  flags.first_where(flag => Env.args().count(word => word == flag) > 1)
}

fn main() -> u8 {
  // No cutting list is printed unless the whole roof was framed.
  claim before io.write_stdout(_) { framing.frame returned _ }

  // The roof that's framed is the one that was typed, and the list is that roof's.
  claim before framing.frame(roof) {
    any cli.read<Options>(_, _, _, _, _) returned options { is_as_typed(roof, options) }
  }

  claim before report.cutting_list(roof, framed) {
    any framing.frame(given) returned answer {
      identical(given, roof) and identical(answer, framed)
    }
  }

  // A roof that can't be framed gets its explanation, and an exit code that says so.
  claim every framing.frame(_) failed _ { result == 1 }
  claim after framing.frame(_) failed refusal {
    any io.print_error(message) returned _ { message.ends_with(refusal.explanation()) }
  }

  // A roof that's framed gets its list, and the exit code says whether that was written.
  claim after framing.frame(_) returned _ { io.write_stdout called }
  claim every io.write_stdout(_) returned _ { result == 0 }
  claim every io.write_stdout(_) failed _ { result == 3 }

  // All that it prints is that list, apart from --help.
  claim before io.write_stdout(bytes) {
    any report.cutting_list(_, _) returned list { bytes == list.bytes }
  }

  claim never uses Console except [io.write_stdout, cli.read, cli.report]

  options = cli.read<Options>("hiproof", reject_repeats: true) catch e { return cli.report(e) }
  if repeated_flag() is some(flag) {
    return cli.report(cli.invalid("hiproof", "{flag} was given twice"))
  }

  roof = read_roof(options) catch e {
    io.print_error("hiproof: {e.message}")
    return 2
  }

  framed = framing.frame(roof) catch refusal {
    io.print_error("hiproof: this roof can't be framed.\n{refusal.explanation()}")
    return 1
  }

  io.write_stdout(report.cutting_list(roof, framed)) catch e {
    return io.report(3, "hiproof: the cutting list is incomplete: {e}")
  }

  0
}
