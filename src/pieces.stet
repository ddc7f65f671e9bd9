// Reads the weather a piece at a time, on all cores, so that a file is never in memory whole.
//
// This only accepts weather. If anything is amiss it returns none, and weather_file.parse reads the
// whole text to say what's wrong. A cut inside a quoted cell leaves its piece with an unclosed
// quote, so that goes to weather_file.parse too.
import cores
import io
import parallel
import ./block { Block }
import ./clock { Zone }
import ./scanner
import ./tenths { Conversion }
import ./units { Units }
import ./weather { Span, Weather }
import ./weather_file

type PieceBytes = Int where 1 <= it <= 1 << 20

const usual_piece_bytes = 128 * 1024

// How far past a piece we read at first, to find the end of its last line.
const overlap_bytes = 1024

type Declined {}

// What a piece can't see for itself.
data Context {
  header: Text,  // The file's first line, with its line ending.
  units: Units,
  zone: Zone,
  conversion: Conversion?,  // None if the columns don't suit the scanner.
}

fn Context.of(start: [u8], units: Units, zone: Zone) -> Context? {
  header_end = try start.find('\n')
  header = try start[..header_end + 1].utf8()
  conversion = weather_file.usual_columns(header, units) catch _ { return none }
  Context { header, units, zone, conversion }
}

// Returns none if the lines are all blank.
fn Context.parse(self, lines: [u8]) -> Weather? {
  if @conversion is some(conversion) {
    scanned = scanner.scan(lines, conversion, @zone)
    if scanned is not none { return scanned }
  }

  text = @header + (lines.utf8() else fail Declined {})
  weather_file.parse_rows(text, @units, @zone) catch _ { fail Declined {} }
}

// `rest` starts where a piece does. The piece has the line after each of its line feeds, so the
// header is in no piece, and every other line is in just one.
fn lines_of(rest: [u8], piece_bytes: PieceBytes) -> [u8] {
  rest[next_line(rest, 0)..next_line(rest, min(piece_bytes, rest.size))]
}

fn next_line(text: [u8], from: Size) -> Size {
  if text[from..].find('\n') is some(at) { from + at + 1 } else { text.size }
}

fn join(take pieces: List<Weather?>) -> Weather? {
  var blocks = List<Block>(), first = Int.max_value(), last = Int.min_value()
  for found in take pieces {
    piece = found else continue
    (first, last) = (min(first, piece.span.first), max(last, piece.span.last))
    blocks.append(piece.into_blocks())
  }

  if blocks.is_empty() { none } else { Weather.join(blocks, Span { first, last }) }
}

pub fn parse(
  text: Str,
  units: Units,
  zone: Zone,
  piece_bytes: PieceBytes = usual_piece_bytes,
) -> Weather? {
  tested claim if result is some(weather) { weather.is_same(weather_file.parse(text, units, zone)) }

  context = try Context.of(text, units, zone)
  pieces = parallel.filled_by(text.size.ceil_div(piece_bytes), piece => {
    context.parse(lines_of(text.bytes[piece * piece_bytes..], piece_bytes))
  }) catch _ {
    return none
  }

  join(pieces)
}

// Whether `read` suits this file. A pipe has to be read from start to end, and only once.
pub fn is_large_file(path: Path) -> Bool {
  found = io.stat(path) catch _ { return false }  // Reading it whole reports the failure.
  found is some(stat) and stat.kind is :file and stat.size > usual_piece_bytes
}

pub fn read(
  path: Path,
  units: Units,
  zone: Zone,
  piece_bytes: PieceBytes = usual_piece_bytes,
) -> Weather? {
  file = io.open(path) catch _ { return none }
  pieces = file.fail_if_changed(() => {
    size = file.size()
    context = Context.of(read_piece(file, size, 0, 1), units, zone) else fail Declined {}
    starts = List.filled_by(size.ceil_div(piece_bytes), piece => piece * piece_bytes)
    cores.map(starts, start => {
      context.parse(lines_of(read_piece(file, size, start, piece_bytes), piece_bytes))
    })
  }) catch _ {
    return none
  }

  join(pieces)
}

// Reads a piece, and on to the next line feed or the end of the file.
fn read_piece(file: io.File, file_size: Size, start: Size, piece_bytes: PieceBytes) -> List<u8> {
  var wanted = piece_bytes + overlap_bytes
  loop {
    bytes = file.read_exact(start, min(wanted, file_size - start)) else fail Declined {}
    if bytes.size < wanted or bytes[piece_bytes..].has('\n') { return bytes }
    wanted *= 2
  }
}
