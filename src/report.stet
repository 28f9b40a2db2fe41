// Lays out the results as tables, for a terminal or as CSV.
import csv
import printf
import unicode { Align }
import ./calibrated_survey { CalibratedSurvey }
import ./doses { dose_of, unmeasured_legs }
import ./easing { eased_kmh, slowed_segments }
import ./passes { Setup }
import ./routes { Route, meters_to_show }
import ./streets { StreetMap }
import ./survey { Origin }

pub type Table { columns: List<(Text, Align)>, rows: List<List<Text>> }

pub fn Table.render(take self, as_csv: Bool) -> Text {
  var rows = take @rows
  rows.insert(0, @columns.map(column => column.0))
  if not as_csv {
    return unicode.format_table(rows, @columns.map(column => column.1))
  }

  var writer = csv.Writer.for_people(',', line_ending: :lf)
  for row in rows { writer.write_row(row) }
  writer.take_text()
}

pub fn bikes_table(calibrated: CalibratedSurvey) -> Table {
  survey = calibrated.survey
  calibration = calibrated.calibration
  var counts = Map<Setup, Int>()
  for setup in survey.flawed_setups { counts[setup] = 0 }
  for setup, passes in survey.setups {
    counts[setup] = if calibration.gain(setup) is none { 0 } else { passes }
  }

  Table {
    columns: [("bike", :left), ("load_kg", :right), ("gain", :right), ("passes", :right)],
    rows: counts.keys().sorted_by(setup => (setup.bike[..], setup.min_load_kg)).map(setup => [
      setup.bike,
      setup.load_text(),
      if calibration.gain(setup) is some(gain) { gain.to_fixed(2) } else { "unknown" },
      "{counts[setup]}",
    ]),
  }
}

// The roughest come first, and the unmeasured last.
pub fn streets_table(map: StreetMap) -> Table {
  var rows = List<List<Text>>()
  for entry in map.measured.entry_list().sorted_by(entry => (-entry.value.score, entry.key[..])) {
    street = entry.value
    longest = street.longest_pass_meters.to_fixed(0)
    note = odd_note(map.odd_counts.get(entry.key) else 0)
    rows.push([entry.key, "{street.score}", "{street.rms}", "{street.passes}", longest, note])
  }

  for segment in map.unmeasured.keys().sorted() {
    rows.push([segment, "unknown", "unknown", "0", "0", map.unmeasured[segment].message])
  }

  Table {
    columns: [
      ("segment", :left),
      ("score", :right),
      ("rms", :right),
      ("passes", :right),
      ("longest_m", :right),
      ("note", :left),
    ],
    rows,
  }
}

fn odd_note(count: Int) -> Text {
  match count {
    0 => ""
    1 => "1 odd pass"
    else => "{count} odd passes"
  }
}

pub fn odd_table(calibrated: CalibratedSurvey, origins: [Origin], log_names: [Text]) -> Table {
  survey = calibrated.survey
  Table {
    columns: [
      ("start", :left),
      ("segment", :left),
      ("bike", :left),
      ("load_kg", :right),
      ("meters", :right),
      ("score", :right),
      ("usual", :right),
      ("peak_mg", :right),
      ("peak_line", :right),
      ("peak_reading", :right),
    ],
    rows: calibrated.odd.map(pass => {
      origin = origins[pass.position]
      setup = survey.setups.key_at(pass.sample.setup)
      [
        "{log_names[origin.log]}:{origin.line}",
        survey.segments.key_at(pass.sample.street),
        setup.bike,
        setup.load_text(),
        pass.sample.meters.to_fixed(1),
        "{pass.score}",
        "{pass.usual}",
        "{origin.peak_mg}",
        "{origin.peak_line}",
        "{origin.peak_reading}",
      ]
    }),
  }
}

pub fn routes_table(routes: [Route], map: StreetMap, limit: Duration, recommended: Size?) -> Table {
  var rows = List<List<Text>>()
  for i, route in routes {
    verdict = if recommended == i {
      "recommended"
    } else if route.is_on_time(limit) {
      "on time"
    } else {
      "late"
    }

    rows.push([
      route.name,
      seconds_text(route),
      meters_text(meters_to_show(route.legs)),
      meters_text(meters_to_show(unmeasured_legs(route, map))),
      "{dose_of(route, map)}",
      verdict,
    ])
  }

  Table {
    columns: [
      ("route", :left),
      ("seconds", :right),
      ("meters", :right),
      ("unmeasured_m", :right),
      ("dose", :right),
      ("verdict", :left),
    ],
    rows,
  }
}

// `route` is the `planned` one, with any of its legs eased.
pub fn advice(route: Route, planned: Route, map: StreetMap, limit: Duration) -> Text {
  name = printf.replace_control_chars(route.name)
  var text = "\nTake {name}: {seconds_text(route)}s of the {limit} allowed.\n"
  eased = printf.replace_control_chars(slowed_segments(route, planned).join("; "))
  if not eased.is_empty() {
    doses = "{dose_of(route, map)} instead of {dose_of(planned, map)}"
    text.add("For a dose of {doses}, keep to {eased_kmh} km/h on: {eased}\n")
  }

  unmeasured =
    Set.of(unmeasured_legs(route, map).map(leg => printf.replace_control_chars(leg.segment)))
  if not unmeasured.is_empty() {
    text.add(
      "Not fully measured, so assumed to score {map.assumed_score}: {unmeasured.keys().join("; ")}\n"
    )
  }

  with_odd = route.ridden_segments().filter(segment => map.odd_counts.has(segment))
  if not with_odd.is_empty() {
    text.add("Odd passes were set aside on: {printf.replace_control_chars(with_odd.join("; "))}\n")
  }

  text
}

pub fn all_late(quickest: Route, limit: Duration) -> Text {
  "no route arrives within {limit}. The quickest is {quickest.name}, at {seconds_text(quickest)}s"
}

pub fn no_time_to_ease(eased: Route, limit: Duration) -> Text {
  "no leg is eased, since the route would then take {seconds_text(eased)}s of the {limit} allowed"
}

// A little is never shown as none.
fn meters_text(meters: F64) -> Text {
  if 0.0 < meters < 1.0 { "1" } else { meters.to_fixed(0) }
}

fn seconds_text(route: Route) -> Text { route.seconds().text().without_trailing_zeros() }
