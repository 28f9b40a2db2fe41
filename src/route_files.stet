// Reads the dispatcher's file of routes. It's CSV with a header, and each other line is one leg.
import csv
import ./routes { Leg, Route }

pub data RunOnCell { line: Int, next_quote_line: Int }

RunOnCell is Shown {
  fn text(self) -> Text {
    "a cell can't hold a line break, on line {@line} (its quote runs on to line {@next_quote_line})"
  }
}

// All the rows with one name are one route, wherever they are in the file. A bad file is refused at
// its first bad line, so the start is judged before whatever cut it short.
pub fn parse(file: [u8]) -> List<Route> {
  (start, rest) = readable_start(file)
  is_cut_above_header = start.is_blank() and not rest.is_empty()
  legs = if is_cut_above_header { List<Leg>() } else { legs_in(start, rest) }

  // A start that ends in an open quote has been refused, so only a bad byte can have cut this one.
  if not rest.is_empty() {
    fail csv.ParseError { line: start.count("\n") + 1, kind: :invalid_utf8 }
  }

  legs.group_by(leg => copy leg.route).map((name, own) => Route { name, legs: own })
}

// Returns the lines that the CSV library may be given, and the rest of the file. They stop before a
// line that isn't UTF-8, or after one that leaves a quote open. The library would read on from that
// to the next quote, and take the legs in between for one cell.
fn readable_start(file: [u8]) -> (Str, [u8]) {
  var end = 0
  for raw in file.split('\n') {
    line = raw.utf8() else break
    end = min(end + line.size + 1, file.size)
    if leaves_quote_open(line) { break }
  }

  (file[..end].utf8() else panic("each of its lines is UTF-8"), file[end..])
}

// A quote inside a quoted cell is written twice, so a good line's quotes all come in pairs.
fn leaves_quote_open(line: Str) -> Bool { line.count(`"`) % 2 == 1 }

// The `rest` of the file only tells a quote that runs on from one that's never closed.
fn legs_in(start: Str, rest: [u8]) -> List<Leg> {
  // The library only skips a line that's empty.
  tidy = start.split('\n').map(line => if line.is_blank() { "" } else { line }).join("\n")
  strict = csv.repair(tidy, ',', csv.Leniency { trim_around_quotes: true })
  csv.decode<Leg>(strict, ',', csv.RecordOptions { trim_cells: true }) catch csv.ParseError(e) {
    if e.kind is :unclosed_quote and rest.find('"') is some(quote) {
      lines_between = rest[..quote].count(byte => byte == '\n')
      fail RunOnCell { line: e.line, next_quote_line: e.line + 1 + lines_between }
    }

    fail e
  }
}
