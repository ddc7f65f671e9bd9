// Reads the cells of a CSV file as times, temperatures and wind speeds.
import csv
import ./clock { Zone }
import ./units { Code, Degrees, Speed, Units }
import ./weather { Hour }

// What's wrong with an input file, in words for its owner.
pub data BadInput { message: Text }

pub fn bad_line(line: Int, message: Str) -> BadInput {
  BadInput { message: "line {line}: {message}" }
}

pub type Sheet {
  reader: csv.Reader,
  names: List<Text>,         // The header's cells, trimmed and in lower case.
  pub readonly zone: Zone?,  // That of the times so far, which all have to be of one kind.
}

// A column of numbers. Its name says what they're measured in, so that nobody has to guess.
pub data Measure { column: Size, units: Units }

// csv.named_reader would refuse any name that's repeated, even that of a column we don't use.
pub fn Sheet.new(text: Str, zone: Zone?) -> Sheet {
  var reader = csv.reader(text, ',')
  _ = reader.next() catch e { fail bad_csv(e) }  // An empty file has no columns.
  Sheet { names: reader.row.map(name => name.trim().lower_ascii()), reader, zone }
}

fn bad_csv(e: csv.ParseError) -> BadInput { bad_line(e.line, "{e.kind.message()}") }

pub fn Sheet.width(self) -> Size { @names.size }

fn Sheet.find(self, name: Str) -> Size? {
  if @names.count(each => each == name) > 1 {
    fail BadInput { message: "it has more than one column named {name}" }
  }

  @names.find_where(each => each == name)
}

pub fn Sheet.column(self, name: Str) -> Size {
  @find(name) else fail BadInput { message: "it needs a column named {name}" }
}

// Finds the column that has one of these two names.
pub fn Sheet.measure(self, us: Str, metric: Str) -> Measure {
  match (@find(us), @find(metric)) {
    (some(column), none) => Measure { column, units: :us }
    (none, some(column)) => Measure { column, units: :metric }
    else => fail BadInput { message: "it needs exactly one of the columns {us} and {metric}" }
  }
}

// Moves to the next row, and returns false if there's none.
pub fn Sheet.next(edit self) -> Bool {
  has_row = @reader.next() catch e { fail bad_csv(e) }
  if has_row and @reader.row.size != @width() {
    fail bad_csv(csv.ParseError { line: @reader.line, kind: :wrong_cell_count })
  }

  has_row
}

pub fn Sheet.line(self) -> Int { @reader.line }

pub fn Sheet.cell(self, column: Size) -> Str { @reader.row[column].trim() }

pub fn Sheet.bad_cell(self, column: Size, problem: Str) -> BadInput {
  bad_line(@line(), "{@names[column]} \"{@cell(column)}\" {problem}")
}

pub fn Sheet.hour(edit self, column: Size) -> Hour {
  stamp =
    clock.parse(@cell(column)) else fail @bad_cell(column, "isn't a time such as 2024-01-15 06:00")
  if @zone is some(zone) and zone != stamp.zone {
    fail @bad_cell(column, "can't be compared with the others: give every time an offset, or none")
  }

  @zone = stamp.zone
  stamp.hour
}

// Returns none for a cell that's blank, or has the code or one of the marks that stand for that.
fn Sheet.number(self, column: Size, no_value: Code?) -> F64? {
  cell = @cell(column)
  if cell.to_float() is some(number) {
    return if number == no_value { none } else { number }
  }

  if cell is "" | "M" | "NA" | "NaN" { return none }
  fail @bad_cell(column, "isn't a number")
}

pub spec fn Sheet.has_code(self, measure: Measure, no_value: Code?) -> Bool {
  no_value is some(code) and @cell(measure.column).to_float() == code
}

pub fn Sheet.degrees(self, measure: Measure, units: Units, no_value: Code?) -> Degrees? {
  claim if @has_code(measure, no_value) { succeeds and result is none }

  value = try @number(measure.column, no_value)
  degrees = units.to_degrees(value, measure.units)
    else fail @bad_cell(measure.column, "isn't a possible air temperature")
  degrees
}

pub fn Sheet.speed(self, measure: Measure, units: Units, no_value: Code?) -> Speed? {
  claim if @has_code(measure, no_value) { succeeds and result is none }

  value = try @number(measure.column, no_value)
  speed = units.to_speed(value, measure.units)
    else fail @bad_cell(measure.column, "isn't a possible wind speed")
  speed
}
