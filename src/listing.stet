// The table of passes. Nothing can be printed until every log has been read, and a month has a
// third of a million passes, so each waits as about 27 bytes of packed numbers. They're kept in
// pages, which can be laid out on any core.
import csv
import leb128
import unicode
import ./numerals { add_tenths, digit_count, tenths_of, write_tenths, write_whole }
import ./passes { Pass, Setup }

const headings: List<Text> = [
  "start", "segment", "bike", "load_kg", "kmh", "meters", "mean_square", "fourth_total", "jolts",
  "peak_mg", "peak_m", "peak_line", "peak_reading",
]

const name_columns = 3  // They're aligned left, and the rest right.
const gap = 2
const page_rows = 512

// The columns after `load_kg`, and whether each is in tenths. `fourth_total` is the only one that
// can outgrow an Int.
const in_tenths = [true, true, true, false, false, false, true, false, false]
const number_columns = in_tenths.size
const first_number = name_columns + 1

// A pass as it's printed. Its segment and setup are positions in the listing's maps.
data Row { line: Int, segment: Int, setup: Int, numbers: [i128; number_columns] }

pub type Page { log_name: Text, rows: List<u8> }

pub type Listing {
  pub readonly pages: List<Page> = [],
  segments: Map<Text, Label> = Map(),
  setups: Map<Setup, (Label, Text)> = Map(),  // with its bike and its band of load
  widths: List<Int> = headings.map(heading => Int(heading.size)),
}

// A name as a terminal's table shows it, and the number of columns that it takes.
type Label { text: Text, width: Int }

fn Label.new(name: Str) -> Label {
  if name.bytes.all(byte => byte is ' '..='~') { return Label { text: name, width: name.size } }

  // The library decides what's unsafe to print, and how wide the rest is.
  [shown, blank] = unicode.format_table([[name, "|"], ["", "|"]], []).lines()
    else panic("a table has a line for each row")
  Label { text: shown[..shown.size - gap - 1], width: blank.size - gap - 1 }
}

pub fn Listing.new() -> Listing { Listing {} }

pub fn Listing.add_log(edit self, log_name: Str, passes: [Pass]) {
  last = passes.last() else return
  @widen(0, Label("{log_name}:{last.line}").width)

  var largest = [i128(0); number_columns], packed = List<u8>()
  for page in passes.chunks(page_rows) {
    var line = 0
    packed.clear()
    for pass in page {
      row = @row_of(pass)
      for i in 0..number_columns { largest[i] = max(largest[i], row.numbers[i]) }
      row.pack(line, edit packed)
      line = row.line
    }

    @pages.push(Page { log_name, rows: copy packed })
  }

  // A number in tenths has a point, and a digit before it.
  for i, number in largest {
    @widen(
      first_number + i,
      if in_tenths[i] { digit_count(number / 10) + 2 } else { digit_count(number) },
    )
  }
}

fn Listing.widen(edit self, column: Size, width: Int) {
  @widths[column] = max(@widths[column], width)
}

fn Listing.row_of(edit self, pass: Pass) -> Row {
  segment = @segments.position(pass.segment) else {
    label = Label(pass.segment)
    @widen(1, label.width)
    @segments.position_or_insert(pass.segment, label)
  }

  setup = @setups.position(pass.setup) else {
    (bike, load) = (Label(pass.setup.bike), pass.setup.load_text())
    @widen(2, bike.width)
    @widen(3, load.size)
    @setups.position_or_insert(pass.setup, (bike, load))
  }

  Row {
    line: pass.line,
    segment,
    setup,
    numbers: [
      tenths_of(pass.mean_speed),
      tenths_of(pass.meters),
      tenths_of(pass.mean_square()),
      pass.totals.powers.fourths,
      pass.totals.extremes.jolts,
      pass.totals.extremes.peak,
      tenths_of(pass.peak_position.meters),
      pass.peak_position.line,
      pass.peak_position.reading,
    ],
  }
}

const fourth_total = 3
const peak_line = 7
const low_bits = 63

// Lines are stored as differences, which are smaller.
fn Row.pack(self, line_before: Int, edit packed: List<u8>) {
  leb128.put(edit packed, u64(@line - line_before))
  leb128.put(edit packed, u64(@segment))
  leb128.put(edit packed, u64(@setup))
  leb128.put(edit packed, u64(@numbers[fourth_total] >> low_bits))
  var numbers = @numbers
  numbers[fourth_total] &= (1 << low_bits) - 1
  numbers[peak_line] -= @line
  for number in numbers { leb128.put(edit packed, u64(number)) }
}

inline fn Page.each_row(self, use: fn(Row)) {
  var at = 0, line = 0
  while at < @rows.size {
    line += Int(unpack(@rows, edit at))
    segment = Int(unpack(@rows, edit at))
    setup = Int(unpack(@rows, edit at))
    high = unpack(@rows, edit at)
    var numbers = [i128(0); number_columns]
    for i in 0..number_columns { numbers[i] = unpack(@rows, edit at) }
    numbers[fourth_total] += i128(high) << low_bits
    numbers[peak_line] += line
    use(Row { line, segment, setup, numbers })
  }
}

inline fn unpack(packed: [u8], edit at: Int) -> u64 {
  leb128.read(packed, edit at) else panic("a page has whole rows")
}

pub fn Listing.heading(self, as_csv: Bool) -> Text {
  if as_csv { return headings.join(",") + "\n" }
  cells = List.filled_by(headings.size, i => {
    if i < name_columns {
      headings[i].pad_end(@widths[i])
    } else {
      headings[i].pad_start(@widths[i])
    }
  })

  cells.join(" ".repeat(gap)) + "\n"
}

pub fn Listing.render(self, page: Page, as_csv: Bool) -> List<u8> {
  if as_csv { @render_csv(page).into_bytes() } else { @render_aligned(page) }
}

fn Listing.render_csv(self, page: Page) -> Text {
  // A file's first cell has rules of its own, so the writer is given the headings first.
  var writer = csv.Writer.for_people(',', line_ending: :lf)
  var cells = copy headings
  writer.write_row(cells)
  skipped = writer.pending_bytes()
  page.each_row(row => {
    for edit cell in cells { cell.clear() }
    cells[0].add("{page.log_name}:{row.line}")
    cells[1].add(@segments.key_at(row.segment))
    cells[2].add(@setups.key_at(row.setup).bike)
    cells[3].add(@setups.value_at(row.setup).1)
    for i, number in row.numbers {
      edit cell = cells[first_number + i]
      if in_tenths[i] { add_tenths(edit cell, number) } else { cell.add("{number}") }
    }

    writer.write_row(cells)
  })

  writer.take_text()[skipped..]
}

// Each line starts as spaces, and its cells are then written over them.
fn Listing.render_aligned(self, page: Page) -> List<u8> {
  log = Label("{page.log_name}:")
  line_width = @widths.sum() + gap * (@widths.size - 1)
  var out = List<u8>()
  out.reserve(page_rows * (line_width + 1))
  page.each_row(row => {
    segment = @segments.value_at(row.segment)
    (bike, load) = @setups.value_at(row.setup)
    var at: Int = out.size
    out.grow_by(line_width + log.excess() + segment.excess() + bike.excess() + 1, ' ')
    write_whole(edit out, at + log.text.size + digit_count(row.line), row.line)
    at = log.write(edit out, at, @widths[0])
    at = segment.write(edit out, at, @widths[1])
    at = bike.write(edit out, at, @widths[2]) + @widths[3]
    out[at - load.size..at].copy_from(load)
    for i in 0..number_columns {
      at += gap + @widths[first_number + i]
      if in_tenths[i] {
        write_tenths(edit out, at, row.numbers[i])
      } else {
        write_whole(edit out, at, row.numbers[i])
      }
    }

    out[at] = '\n'
  })

  out
}

// How many more bytes it takes than columns.
fn Label.excess(self) -> Int { @text.size - @width }

// Returns where the next column starts.
fn Label.write(self, edit out: [u8], at: Int, column_width: Int) -> Int {
  out[at..at + @text.size].copy_from(@text)
  at + column_width + @excess() + gap
}
