// Writes the estimates for every hour as CSV, for a spreadsheet.
import csv
import cpu/simd512
import ./block { Block }
import ./clock { Zone }
import ./cost
import ./fixed { Cells, Places, batch, word_bytes }
import ./house { House }
import ./units { Degrees, Setting, Speed }
import ./weather { Hour, Span, Weather }

const rows_per_page = 2048

// Other cores print this many pages, while this one writes out those that they printed before.
const pages_at_once = 3

// Some hours to print, and the thermostat's setting in them.
pub data Period { span: Span, setting: Setting }

pub inline fn write<E>(
  house: House,
  periods: [Period],
  add: nonblocking fn([u8]) fails E,
  page_rows: Size = rows_per_page,
) {
  require page_rows > 0

  add(heading(house))
  contents = paginate(house.weather, periods, page_rows)
  var groups = List.filled(2, List.filled(pages_at_once, Page {}))
  _ = groups.pipeline(
    contents.size.ceil_div(pages_at_once),
    (group, edit pages) => {
      print_pages(edit pages, house, contents[group * pages_at_once..])
      true
    },
    (_, edit pages) => for page in pages { add(page.bytes[..page.size]) },
  )
}

fn heading(house: House) -> Text {
  var out = csv.Writer.for_people(',', line_ending: :lf)
  (degree, speed) = (house.units.degree, house.units.speed)
  for title in ["Time", "Outdoor {degree}", "Wind {speed}", "Cost $"] { out.write_cell(title) }
  for spot in house.spots { out.write_cell("{spot.name} {degree}") }
  out.take_text()
}

// A page's rows are the observations from position `start` up to `end`.
data Rows { start: Size, end: Size, setting: Setting }

fn paginate(weather: Weather, periods: [Period], page_rows: Size) -> List<Rows> {
  var contents = List<Rows>()
  for period in periods {
    end = weather.position(period.span.last + 1)
    for start in weather.position(period.span.first)..end by page_rows {
      contents.push(Rows { start, end: min(start + page_rows, end), setting: period.setting })
    }
  }

  contents
}

// If the contents run out, the remaining pages are left empty.
fn print_pages(edit pages: [Page], house: House, contents: [Rows]) {
  pages.parallel_each((at, edit page) => {
    rows = contents.get(at) else return page.clear(0)
    page.clear((rows.end - rows.start) * row_bytes(house))
    house.weather.each_part(rows.start, rows.end, (block, from, to) => {
      if block.part(from, to) is some(part) { page.add_rows(house, rows.setting, part) }
    })
  })
}

// A time, a word and two quotes for each cell, and a line feed. Only a long number needs more.
fn row_bytes(house: House) -> Size {
  3 * word_bytes + (first_spot_column + house.spots.size) * (word_bytes + 2) + 1
}

// One column's numbers for a batch of rows.
data Column { places: Places, values: [F32; batch] = [0.0; batch], cells: Cells = Cells {} }

const outdoor_column = 0
const wind_column = 1
const cost_column = 2
const first_spot_column = 3

data Grid {
  columns: List<Column>,
  unusual: u64 = 0,  // Has a bit for each row with a number that's negative or long.
}

fn Grid.new(spots: Size) -> Grid {
  leading: List<Column> = [Column { places: 2 }, Column { places: 2 }, Column { places: 4 }]
  Grid { columns: leading + List.filled(spots, Column { places: 3 }) }
}

// Estimates up to a batch of hours, and prints their numbers. Any rows after those keep their old
// values.
simd fn Grid.fill(edit self, house: House, setting: Setting, outdoor: [Degrees], wind: [Speed]) {
  require outdoor.size == wind.size, wind.size <= batch

  simd512.enable()
  count = outdoor.size
  for row in 0..count { @columns[outdoor_column].values[row] = outdoor[row] }
  for row in 0..count { @columns[wind_column].values[row] = wind[row] }
  @columns[cost_column].values[..count].copy_from(cost.hourly(outdoor, setting, house.price()))
  for at, spot in house.spots {
    exposure = spot.fit.exposure
    edit values = @columns[first_spot_column + at].values
    for row in 0..count {
      values[row] = exposure.temperature(setting, outdoor[row], wind[row])
    }
  }

  @unusual = 0
  for edit column in @columns {
    column.cells.print(column.values, column.places)
    @unusual |= column.cells.unusual
  }
}

// The text of a block's rows is the first `size` of `bytes`. The rest is room to work in, since a
// whole word is stored for each cell, and the next cell overwrites what it didn't need.
data Page { bytes: List<u8> = [], size: Size = 0 }

fn Page.clear(edit self, capacity: Size) {
  @bytes.clear()
  @bytes.reserve(capacity)
  @size = 0
}

// Zeroing a little at a time also fetches the memory from the core that last wrote the page out.
inline fn Page.make_room(edit self, more: Size) {
  if @size + more > @bytes.size { @bytes.grow_to(@size + more + 4096, 0) }
}

fn Page.add_rows(edit self, house: House, setting: Setting, block: Block) {
  hours = block.hours()
  var grid = Grid(house.spots.size), day = Day.of(block.first_hour(), house.zone)
  room = row_bytes(house)
  for run in block.runs {
    for at in Int(run.start)..run.end() {
      (hour, row) = (run.first + at - run.start, at % batch)
      if row == 0 {
        end = min(at + batch, hours.size())
        grid.fill(house, setting, hours.outdoor[at..end], hours.wind[at..end])
      }

      if not block.has_wind(at) { grid.columns[wind_column].cells.clear(row) }
      if hour >= day.start + 24 { day = Day.of(hour, house.zone) }

      @make_room(room)
      @add_time(day, hour)
      if (grid.unusual >> row) & 1 == 0 {
        @add_usual_cells(grid.columns, row)
      } else {
        @add_any_cells(grid.columns, row, room)
      }
    }
  }
}

// The text of a day's first hour, in words, so that it's only formatted once for all of its hours.
data Day { start: Hour, words: [u64; 3], size: Size }

fn Day.of(hour: Hour, zone: Zone) -> Day {
  start = hour - hour.floor_mod(24)
  text = zone.format(start).into_bytes()
  words = [text.load_le64(0), text.load_le64(8), text[16..].load_le64_padded()]
  Day { start, words, size: text.size }
}

inline fn Page.add_time(edit self, day: Day, hour: Hour) {
  edit text = @bytes[@size..@size + 3 * word_bytes]
  for at, word in day.words { text.store_le64(at * word_bytes, word) }

  hour_of_day = u8(hour - day.start)
  (text[11], text[12]) = ('0' + hour_of_day / 10, '0' + hour_of_day % 10)
  @size += day.size
}

inline fn Page.add_usual_cells(edit self, columns: [Column], row: Size) {
  require row < batch

  var size = @size
  edit bytes = @bytes[..]
  for column in columns {
    bytes.store_le64(size, column.cells.word(row))
    size += column.cells.sizes[row]
  }

  bytes[size] = '\n'
  @size = size + 1
}

// Like csv.Writer.for_people, this quotes a row's first negative number and every cell after it.
fn Page.add_any_cells(edit self, columns: [Column], row: Size, room: Size) {
  require row < batch

  var is_quoting = false
  for column in columns {
    is_quoting = is_quoting or column.values[row] < 0.0
    @push(',')
    if is_quoting { @push('"') }
    if column.cells.sizes[row] <= word_bytes {
      @bytes.store_le64(@size, column.cells.word(row) >> 8)
      @size += column.cells.sizes[row] - 1
    } else {
      number = F64(column.values[row]).to_fixed(column.places)
      @make_room(number.size + room)
      for byte in number.bytes { @push(byte) }
    }

    if is_quoting { @push('"') }
  }

  @push('\n')
}

inline fn Page.push(edit self, byte: u8) {
  @bytes[@size] = byte
  @size += 1
}
