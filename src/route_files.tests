import random
import ./rides { line_named_in, routes_of }

test "an impossible leg is refused" {
  row = each(
    "a,Dam,-1,5",
    "a,Dam,nan,5",
    "a,Dam,5,0",
    "a,Dam,5,-5",
    "a,Dam,5,1.0004",
    " ,Dam,5,5",
    "a,,5,5",
  )
  expect routes_of([row]) fails csv.RecordError { line: 2, .. }
}

test "a leg is accepted up to exactly 100 km/h, and refused with its line above that" (seed: u32) {
  var rng = random.new(seed)

  // At 100 km/h, a centimeter takes 0.36 ms. Many legs are at that speed, or next to it.
  at_limit = rng.between(1, 10.pow(rng.below(7)))
  ms = 9 * at_limit + if rng.below(2) == 0 { 0 } else { rng.below(9) }
  cm = if rng.below(2) == 0 { 25 * at_limit + rng.between(-1, 1) } else { rng.below(50 * at_limit) }
  leg = "b,Dam,{cm / 100}.{(cm % 100).zero_pad(2)},{ms / 1000}.{(ms % 1000).zero_pad(3)}"
  before = List<Str>.filled_by(rng.below(4), _ => ["a,Dam,100,24", "b,Brug,0,60", ""][rng.below(3)])

  rows = before + [leg[..], "b,Spui,10,600"]
  if 36 * cm <= 100 * ms {
    expect routes_of(rows).any(route => route.name == "b")
  } else {
    expect routes_of(rows) fails csv.RecordError { line: 2 + before.size, .. }
  }
}

test "a spreadsheet's blank row is skipped, but not a row with anything in it" {
  expect routes_of([",,,", "a,Dam,5,5"]) == routes_of(["a,Dam,5,5"])
  expect routes_of([",,,900", "a,Dam,5,5"]) fails csv.RecordError { line: 2, .. }
}

test "a stray quote, one that's never closed and an earlier fault keep their own reasons" {
  ditto = `",Dam,5,5`
  expect routes_of([`a,12" Dam,5,5`, ditto]) fails csv.ParseError { line: 2, kind: :bare_quote }
  expect routes_of([ditto, "a,Dam,5,5"]) fails csv.ParseError { line: 2, kind: :unclosed_quote }
  expect routes_of(["a,Dam,5,0", ditto, ditto]) fails csv.RecordError { line: 2, .. }
  expect routes_of([ditto, "", "a,Dam,5,5", ditto]) fails RunOnCell { line: 2, next_quote_line: 5 }
}

test "a bad byte is refused on its own line, in a header or after CR LF" {
  before = each("\n\n", "route,segment,meters,seconds\r\na,Dam,5,5\r\n")
  expect parse(concat([before, [0xe7]])) fails csv.ParseError { line: 3, kind: :invalid_utf8 }
}

test "an open quote is refused before a later bad byte, and can run on past it" {
  before = "route,segment,meters,seconds\n\",Dam,5,5\n"
  expect parse(concat([before, [0xe7]])) fails csv.ParseError { line: 2, kind: :unclosed_quote }
  expect parse(concat([before, [0xe7], "\n\""])) fails RunOnCell { line: 2, next_quote_line: 4 }
}

// Returns the lines of a good file with a column of notes, and the numbers of those that are legs.
// Each leg takes as many seconds as its line's number.
fn any_file(edit rng: random.Rng) -> (List<Text>, List<Int>) {
  var lines = List<Text>.filled(rng.below(3), ""), numbers = List<Int>()
  lines.push("route,segment,meters,seconds,note")
  for _ in 0..rng.between(1, 8) {
    if rng.below(4) == 0 { lines.push(" ".repeat(rng.below(3))) }
    cells = List.filled_by(3, _ => ["Dam", `"Dam"`, ` "cake, tall" `, `"12"" cake"`][rng.below(4)])
    numbers.push(lines.size + 1)
    lines.push("{cells[0]},{cells[1]},10,{lines.size + 1},{cells[2]}")
  }

  (lines, numbers)
}

// Returns the first line number in the refusal, or none if the file is accepted.
fn refused_line(file: Str) -> Int? {
  _ = parse(file) catch e { return line_named_in("{e}") }
  none
}

test "each line is one leg, or the first that can't be is refused" (seed: u32) {
  var rng = random.new(seed)
  (lines, numbers) = any_file(edit rng)
  ending = ["\n", "\r\n"][rng.below(2)]
  legs = parse(lines.join(ending)).flat_map(route => route.legs)
  expect legs.map(leg => leg.seconds.units / 1000).sorted() == numbers

  // Any of the lines, even the header, may open a quote, close one or have a stray one.
  var spoiled = copy lines
  for edit line in spoiled {
    if rng.below(2) == 0 { continue }
    (start, rest) = (line.cut_last(',').0, line.cut(',').1 else "")
    line = [
      "\"{line}",
      "{line}\"",
      "\",{rest.replace(`"`, "")}",
      "{start.replace(`"`, "")},\"",
    ][rng.below(4)]
  }

  first = spoiled.find_where(line => not lines.has(line))
  expect refused_line(spoiled.join(ending)) == first.map(i => i + 1)
}
