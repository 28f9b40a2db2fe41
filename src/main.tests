// Runs the real main on a simulated machine, for the tests in commands/. Those have a file for each
// subject, and these are the helpers that several of them use.
import server/scenarios { CommandResult, run_command, write_file }
import ./rides { header, ride, tour }

pub const streets_heading = "segment,score,rms,passes,longest_m,note"
pub const routes_heading = "route,seconds,meters,unmeasured_m,dose,verdict"
pub const ease = "route log --routes routes --within 10m --ease"

pub fn with_tool(scene: fn()) { scenarios.run(main, autostart: false, scene) }

pub fn write_log(name: Str, rows: [Text]) { write_file(name, header + rows.join("\n")) }

pub fn write_routes(rows: [Text]) {
  write_file("routes", "route,segment,meters,seconds\n" + rows.join("\n"))
}

// Asphalt scores 100 and Brick 300, and each has a pass of 100 m.
pub fn with_town(scene: fn()) {
  with_tool(() => {
    write_log(
      "log",
      List.filled(12, ride("a", "Asphalt", 100)) + List.filled(12, ride("a", "Brick", 300)),
    )
    write_routes([
      "direct,Brick,100,24", "canal,Asphalt,100,24", "canal,Bridge,0,40.5", "alley,Steeg,50,12",
    ])
    scene()
  })
}

// Kade scores 100 and Brick 300, and each has a pass of 50 m.
pub fn with_two_streets(scene: fn()) {
  with_tool(() => {
    write_log("log", tour("tulp", [("Kade", 100), ("Brick", 300)]))
    scene()
  })
}

pub fn printed(lines: [Str]) -> CommandResult { CommandResult { stdout: lines.join("\n") + "\n" } }

pub fn refused(message: Str) -> CommandResult {
  CommandResult { exit_code: 2, stderr: "bumpmap: {message}\n" }
}

// Returns the cells of the rows below the heading.
pub fn cells_of(command: Str) -> List<List<Text>> {
  answer = run_command("{command} --csv")
  expect answer.exit_code == 0
  answer.stdout.lines()[1..].map(line => line.split(',').map(cell => copy cell))
}

pub fn gains_and_scores(rows: [Text]) -> List<CommandResult> {
  write_log("log", rows)
  answers = ["bikes", "streets"].map(command => run_command("{command} log --csv"))
  expect answers.all(answer => answer.exit_code == 0)
  answers
}
