import random
import unicode { Align }
import ./rides { any_rows, passes_of }

// The plain version makes a text for each cell, and leaves the rest to the libraries.
fn plain_table(logs: [(Text, List<Pass>)], as_csv: Bool) -> Text {
  rows =
    [headings].list() + logs.flat_map(((name, passes)) => passes.map(pass => plain_row(name, pass)))
  if not as_csv {
    return unicode.format_table(rows, List.filled(3, Align.left) + List.filled(10, Align.right))
  }

  var writer = csv.Writer.for_people(',', line_ending: :lf)
  for row in rows { writer.write_row(row) }
  writer.take_text()
}

fn plain_row(log_name: Str, pass: Pass) -> List<Text> {
  [
    "{log_name}:{pass.line}",
    pass.segment,
    pass.setup.bike,
    pass.setup.load_text(),
    pass.mean_speed.to_fixed(1),
    pass.meters.to_fixed(1),
    pass.mean_square().to_fixed(1),
    "{pass.totals.powers.fourths}",
    "{pass.totals.extremes.jolts}",
    "{pass.totals.extremes.peak}",
    pass.peak_position.meters.to_fixed(1),
    "{pass.peak_position.line}",
    "{pass.peak_position.reading}",
  ]
}

fn expect_plain_table(logs: [(Text, List<Pass>)]) {
  var listing = Listing()
  for (name, passes) in logs { listing.add_log(name, passes) }
  for as_csv in [false, true] {
    pages = listing.pages.flat_map(page => listing.render(page, as_csv))
    expect concat([listing.heading(as_csv), pages]).utf8() == plain_table(logs, as_csv)
  }
}

fn any_name(edit rng: random.Rng) -> Text {
  pieces: List<Text> = [
    "Dam",
    "ID",
    " ",
    "ç",
    "e\u{301}",
    "橋",
    "🚲",
    "\u{200d}",
    "\u{200f}",
    "\u{202e}",
    "\u{1b}",
    "\t",
    "\n",
    "=",
    "-",
    "@",
    ",",
    ";",
    "\"",
    "|",
  ]

  List.filled_by(1 + rng.below(4), _ => pieces[rng.below(pieces.size)]).join("")
}

test "any passes, with any names, give the plain version's table" (seed: u32) {
  var rng = random.new(seed)
  expect_plain_table(List.filled_by(rng.below(4), _ => {
    var passes = passes_of(any_rows(edit rng))
    for edit pass in passes {
      if rng.below(3) == 0 { pass.segment = any_name(edit rng) }
      if rng.below(3) == 0 { pass.setup.bike = any_name(edit rng) }
    }

    (any_name(edit rng), passes)
  }))
}

test "a log of several pages gives the plain version's table" {
  rows = List.filled_by(2 * page_rows + 1, i => "a,{i % 1000},street {i},9,1,{i} 0")
  expect_plain_table([("log", passes_of(rows))])
}

test "a fourth total of over 64 bits is listed in full" {
  expect_plain_table([
    ("log", passes_of(["a,0,Dam,100,1,{"-32768 32767 ".repeat(99)}", "a,0,Spui,3,1,0"])),
  ])
}
