import cli
import cores
import io
import system
import ./calibrated_survey { CalibratedSurvey }
import ./easing
import ./listing { Listing }
import ./log_files
import ./passes { Pass }
import ./report
import ./route_choice
import ./route_files
import ./routes { Route }
import ./streets { StreetMap }
import ./survey { Survey, TracedSurvey }

const default_jolt_mg = 1000
const no_jolts = u16.max_value()  // Scores don't depend on jolts, so it's quickest not to find any.

// Nothing is printed until every log has been read and accepted, so there's never half an answer.
claim before print(_) { log_files.fold returned _ and log_files.fold never failed }
claim before log_files.fold(_, _, _, _) { print never called }
claim never uses Stdout except [print, cli.read, cli.report]

// Scores only get to see a log through the passes that `log_files.fold` gives.
claim never uses files except [log_files.fold, read_routes]
claim never uses Stdin except [log_files.fold]

// Scores streets by how they shake a cargo box, and picks the gentlest route that's on time.
// A LOG is CSV with the header bike,load_kg,segment,speed_kmh,rate_hz,readings_mg
data Options {
  csv: Bool,  // print the table as CSV
  command: Command,
}

type Command =
  | passes(logs: Logs, PassOptions)  // list each ride along a segment, with its vibration
  | bikes(logs: Logs, MapOptions)    // list how hard each bike shakes, beside a typical one
  | streets(logs: Logs, MapOptions)  // score each segment, roughest first
  | odd(logs: Logs)                  // list the passes that are set aside as far rougher than usual
  | route(logs: Logs, RouteOptions)  // pick the gentlest proposed route that's on time

type Logs = List<cli.FileOrDash> where it.size > 0
type JoltThreshold = u16 where it >= 1
type RoughScore = Int where 1 <= it <= 100_000

data PassOptions {
  jolt: JoltThreshold = default_jolt_mg,  // the smallest swing that counts as a jolt, in mg
}

data MapOptions {
  keep_odd: Bool,  // count the odd passes too
}

data RouteOptions {
  routes: cli.File,   // CSV with the columns route, segment, meters and seconds
  limit: Duration,    // the time limit, such as 90s or 12m
  keep_odd: Bool,     // count the odd passes too
  ease: RoughScore?,  // advise 10 km/h on streets that score this or more, if there's time
}

Options is cli.Cli { command as "COMMAND" }
PassOptions is cli.Cli { jolt as "--jolt MG" }
MapOptions is cli.Cli

RouteOptions is cli.Cli {
  routes as "--routes FILE", limit as "--within TIME", ease as "--ease SCORE"
}

type Failure = all_late(Text) | bad_input(Text) | lost_output(Text)

fn name_of(file: cli.FileOrDash) -> Text {
  if file.file() is none { "stdin" } else { file.text() }
}

fn fold_logs<S: Owned>(
  files: Logs,
  jolt_threshold: u16,
  take initial: S,
  add: concurrent fn(edit S, Size, List<Pass>),
) -> S {
  paths = files.map(file => file.path())
  log_files.fold(paths, log_files.Options { jolt_threshold }, initial, add) catch e {
    fail Failure.bad_input(match e {
      io.Error(error) => "{error.unquoted()}"
      log_files.BadLog(bad) => "{name_of(files[bad.log])}: {bad.bad_line}"
    })
  }
}

fn read_survey(files: Logs) -> Survey {
  fold_logs(files, no_jolts, Survey(), (edit so_far, _, passes) => so_far.add_log(passes))
}

fn calibrate(take survey: Survey, keep_odd: Bool) -> CalibratedSurvey {
  CalibratedSurvey(survey, keep_odd) catch e { fail Failure.bad_input("{e}") }
}

fn map_streets(files: Logs, keep_odd: Bool) -> StreetMap {
  calibrate(read_survey(files), keep_odd).street_map()
}

fn read_routes(file: cli.File) -> List<Route> {
  contents = io.read(file.path()) catch e { fail Failure.bad_input("{e.unquoted()}") }
  route_files.parse(contents) catch e { fail Failure.bad_input("{file.text()}: {e}") }
}

fn print(text: [u8]) {
  io.with_stdout(add => add(text)) catch e {
    fail Failure.lost_output("the output is incomplete: {e}")
  }
}

fn list_passes(files: Logs, jolt_threshold: u16, as_csv: Bool) {
  all = fold_logs(files, jolt_threshold, Listing(), (edit so_far, log, passes) => {
    so_far.add_log(name_of(files[log]), passes)
  })

  print(all.heading(as_csv))
  _ = cores.fold(
    all.pages,
    :in_order,
    0,
    page => all.render(page, as_csv),
    (edit _, take text) => print(text),
  )
}

fn list_odd(files: Logs, as_csv: Bool) {
  traced = fold_logs(files, no_jolts, TracedSurvey(), (edit so_far, log, passes) => {
    so_far.add_log(log, passes)
  })

  (whole, origins) = traced.finish()
  calibrated = calibrate(whole, keep_odd: false)
  print(report.odd_table(calibrated, origins, files.map(name_of)).render(as_csv))
}

fn advise(files: Logs, options: RouteOptions, as_csv: Bool) {
  // The route that's advised, or marked in the table, fits the limit that the user gave.
  claim before report.advice(route, _, _, _) { route.is_on_time(options.limit) }
  claim before report.routes_table(listed, _, _, marked) {
    if marked is some(i) { i < listed.size and listed[i].is_on_time(options.limit) }
  }

  proposed = read_routes(options.routes)
  quickest = proposed.min_by(route => route.seconds())
    else fail Failure.bad_input("{options.routes.text()}: there are no routes")

  map = map_streets(files, options.keep_odd)
  recommended = route_choice.recommend(proposed, map, options.limit)
  print(report.routes_table(proposed, map, options.limit, recommended).render(as_csv))
  chosen = recommended else fail Failure.all_late(report.all_late(quickest, options.limit))
  if as_csv { return }

  planned = proposed[chosen]
  eased = if options.ease is some(score) { easing.eased(planned, map, score) } else { planned }
  if eased.is_on_time(options.limit) {
    print(report.advice(eased, planned, map, options.limit))
  } else {
    print(report.advice(planned, planned, map, options.limit))
    io.print_error("bumpmap: {report.no_time_to_ease(eased, options.limit)}")
  }
}

fn run(options: Options) {
  match options.command {
    :passes(files, chosen) => list_passes(files, chosen.jolt, options.csv)
    :bikes(files, chosen) => {
      calibrated = calibrate(read_survey(files), chosen.keep_odd)
      print(report.bikes_table(calibrated).render(options.csv))
    }
    :streets(files, chosen) => {
      print(report.streets_table(map_streets(files, chosen.keep_odd)).render(options.csv))
    }
    :odd(files) => list_odd(files, options.csv)
    :route(files, chosen) => advise(files, chosen, options.csv)
  }
}

fn stop(exit_code: u8, message: Str) -> u8 {
  io.report(exit_code, "bumpmap: {system.unquoted_line(message)}")
}

fn main() -> u8 {
  options = cli.read<Options>("bumpmap") catch e { return cli.report(e) }
  run(options) catch failure {
    return match failure {
      :all_late(message) => stop(1, message)
      :bad_input(message) => stop(2, message)
      :lost_output(message) => stop(3, message)
    }
  }

  0
}
