// Reads the weather a piece at a time, on all cores, so that a file is never in memory whole.
//
// This only accepts weather. If anything is amiss it returns none, and weather_file.parse reads the
// whole text to say what's wrong. A cut inside a quoted cell leaves its piece with an unclosed
// quote, so that goes to weather_file.parse too.
import cores
import io
import parallel
import ./block { Block }
import ./partial { Partial }
import ./scanner
import ./tenths { Conversion }
import ./weather { LoneWind, Observation, Row, Span, Weather, observed_in, spans }
import ./weather_file { Conventions }

part proofs/pieces

type PieceBytes = Int where 1 <= it <= 1 << 20

const usual_piece_bytes = 128 * 1024

// How far past a piece we read at first, to find the end of its last line.
const overlap_bytes = 1024

type Declined {}

// What a piece can't see for itself.
data Context {
  header: Text,  // The file's first line, with its line ending.
  conventions: Conventions,
  conversion: Conversion?,  // None if the columns don't suit the scanner.
}

fn Context.of(start: [u8], conventions: Conventions) -> Context? {
  header_end = try start.find('\n')
  header = try start[..header_end + 1].utf8()
  conversion = weather_file.usual_columns(header, conventions.units) catch _ { return none }
  Context { header, conventions, conversion }
}

// Returns none if the lines are all blank.
fn Context.parse(self, lines: [u8]) -> Partial? {
  if @conversion is some(conversion) {
    scanned = scanner.scan(lines, conversion, @conventions.zone, @conventions.no_value)
    if scanned is not none { return scanned }
  }

  text = @header + (lines.utf8() else fail Declined {})
  weather_file.parse_rows(text, @conventions) catch _ { fail Declined {} }
}

// `rest` starts where a piece does. The piece has the line after each of its line feeds, so the
// header is in no piece, and every other line is in just one.
fn lines_of(rest: [u8], piece_bytes: PieceBytes) -> [u8] {
  rest[next_line(rest, 0)..next_line(rest, min(piece_bytes, rest.size))]
}

// The first `count` pieces have every line from the second on, once and in order, as far as they
// go. All the pieces go to the end of the text.
pub proof fn pieces_have_every_line(text: [u8], piece_bytes: PieceBytes, count: Int) {
  require 0 <= count <= text.size.ceil_div(piece_bytes), text.size <= 1 << 48

  spec end = next_line(text, min(count * piece_bytes, text.size))
  claim next_line(text, 0) <= end
    and first_pieces(text, piece_bytes, count) == text[next_line(text, 0)..end]
  claim end == text.size or (count < text.size.ceil_div(piece_bytes) and text[end - 1] == '\n')

  if count > 0 { pieces_have_every_line(text, piece_bytes, count - 1) }
}

pub spec fn first_pieces(text: [u8], piece_bytes: PieceBytes, count: Int) -> [u8] {
  if count <= 0 { return [] }
  first_pieces(text, piece_bytes, count - 1)
    + lines_of(text[min((count - 1) * piece_bytes, text.size)..], piece_bytes)
}

fn next_line(text: [u8], from: Size) -> Size {
  require from <= text.size

  claim from <= result <= text.size and every at in from..result - 1 { text[at] != '\n' }
  claim result == text.size or (result > from and text[result - 1] == '\n')

  if text[from..].find('\n') is some(at) { from + at + 1 } else { text.size }
}

// Whether each piece is the weather of its own rows.
spec fn are_made_of(pieces: [Partial?], rows: [List<Row>]) -> Bool {
  pieces.size == rows.size and every at, piece in pieces {
    if piece is some(weather) { weather.is_made_of(rows[at]) } else { rows[at].is_empty() }
  }
}

spec fn all_of(rows: [List<Row>]) -> [Row] { rows.flat_map(each => each) }

// Whether no piece goes back before the last hour of an earlier one.
fn are_in_order(pieces: [Partial?]) -> Bool {
  claim if result {
    every at, piece in pieces {
      if piece is some(found) { start_from(pieces, at + 1, found.weather.span.last) }
    }
  }

  var next_first = Int.max_value()
  for at in reverse 0..pieces.size {
    invariant start_from(pieces, at, next_first)

    span = pieces[at]?.weather.span else continue
    if span.last > next_first { return false }
    next_first = span.first
  }

  true
}

fn join(take pieces: List<Partial?>) -> Weather? {
  // It makes no difference how the rows were shared among the pieces.
  claim every rows: List<List<Row>> {
    if result is some(weather) and are_made_of(old pieces, rows) {
      weather.is_made_of(all_of(rows))
    }
  }

  is_in_order = are_in_order(pieces)
  var blocks = List<Block>(), winds = List<LoneWind>()
  var first = Int.max_value(), last = Int.min_value()
  for at, found in take pieces {
    invariant if is_in_order { start_from(old pieces, at, last) }
    invariant every rows: List<List<Row>> {
      if are_made_of(old pieces, rows) {
        has_gathered(observed_in(blocks), winds, first, last, is_in_order, all_of(rows[..at]))
      }
    }

    piece = found else continue
    span = piece.weather.span

    // Pieces that are in order can share only their first and last hours.
    shared =
      piece.lone_winds.filter(lone => not (is_in_order and span.first < lone.hour < span.last))
    prove every rows: List<List<Row>> {
      if are_made_of(old pieces, rows) {
        has_gathered(
          observed_in(blocks + piece.weather.blocks),
          winds + shared,
          min(first, span.first),
          max(last, span.last),
          is_in_order,
          all_of(rows[..at + 1]),
        )
      }
    } by {
      gathers_piece(
        observed_in(blocks),
        winds,
        first,
        last,
        is_in_order,
        all_of(rows[..at]),
        piece,
        shared,
        rows[at],
      )
    }

    (first, last) = (min(first, span.first), max(last, span.last))
    winds.append(shared)
    blocks.append(piece.weather.into_blocks())
  }

  if blocks.is_empty() { return none }

  spec gathered = observed_in(blocks)
  spec gathered_winds = winds
  observed = Weather.join(blocks, Span { first, last })
  spec joined = observed
  whole = Partial(observed, winds)
  prove every rows: List<List<Row>> {
    if are_made_of(old pieces, rows) { whole.weather.is_made_of(all_of(rows)) }
  } by {
    gathered_is_whole(gathered, gathered_winds, is_in_order, all_of(rows), joined, whole)
  }

  whole.weather
}

pub fn parse(
  text: Str,
  conventions: Conventions,
  piece_bytes: PieceBytes = usual_piece_bytes,
) -> Weather? {
  tested claim if result is some(weather) { weather.is_same(weather_file.parse(text, conventions)) }

  context = try Context.of(text, conventions)
  pieces = parallel.filled_by(text.size.ceil_div(piece_bytes), piece => {
    context.parse(lines_of(text.bytes[piece * piece_bytes..], piece_bytes))
  }) catch _ {
    return none
  }

  join(pieces)
}

// Whether `read` suits this file. A pipe has to be read from start to end, and only once.
pub fn is_large_file(path: Path) -> Bool {
  found = io.stat(path) catch _ { return false }  // Reading it whole reports the failure.
  found is some(stat) and stat.kind is :file and stat.size > usual_piece_bytes
}

// Does what `parse` does with the file's text. A proof can't follow reads on several cores, so the
// claims that say so are on the header and on each piece.
pub fn read(
  path: Path,
  conventions: Conventions,
  piece_bytes: PieceBytes = usual_piece_bytes,
) -> Weather? {
  claim never uses files except [files.read]

  file = io.open(path) catch _ { return none }
  pieces = file.fail_if_changed(() => {
    size = file.size()
    context = Context.of_file(file, size, conventions) else fail Declined {}
    cores.map(
      piece_starts(size, piece_bytes),
      start => context.read(file, size, start, piece_bytes),
    )
  }) catch _ {
    return none
  }

  join(pieces)
}

fn piece_starts(file_size: Size, piece_bytes: PieceBytes) -> List<Int> {
  // The last piece reaches the end of the file.
  claim result.size * piece_bytes >= file_size
  claim every at, start in result { start == at * piece_bytes and start < file_size }

  List.filled_by(file_size.ceil_div(piece_bytes), piece => piece * piece_bytes)
}

fn Context.of_file(file: io.File, file_size: Size, conventions: Conventions) -> Context? {
  claim every contents: List<u8> {
    if succeeds and io.holds(file.name, contents) and file_size == contents.size {
      identical(result, Context.of(contents, conventions))
    }
  }

  Context.of(read_piece(file, file_size, 0, 1), conventions)
}

fn Context.read(
  self,
  file: io.File,
  file_size: Size,
  start: Size,
  piece_bytes: PieceBytes,
) -> Partial? {
  claim never uses files except [files.read]
  claim every contents: List<u8> {
    if succeeds
        and io.holds(file.name, contents)
        and start <= file_size
        and file_size == contents.size {
      identical(result, @parse(lines_of(contents[start..], piece_bytes)))
    }
  }

  @parse(lines_of(read_piece(file, file_size, start, piece_bytes), piece_bytes))
}

// Reads a piece, and on to the next line feed or the end of the file.
fn read_piece(file: io.File, file_size: Size, start: Size, piece_bytes: PieceBytes) -> List<u8> {
  // What's read has the same lines as that piece of the whole file.
  claim never uses files except [files.read]
  claim every contents: List<u8> {
    if succeeds
        and io.holds(file.name, contents)
        and start <= file_size
        and file_size == contents.size {
      result.is_prefix_of(contents[start..])
        and lines_of(result, piece_bytes) == lines_of(contents[start..], piece_bytes)
    }
  }

  var wanted = piece_bytes + overlap_bytes
  loop {
    bytes = file.read_exact(start, min(wanted, file_size - start)) else fail Declined {}
    if bytes.size < wanted or bytes[piece_bytes..].has('\n') { return bytes }
    wanted *= 2
  }
}
