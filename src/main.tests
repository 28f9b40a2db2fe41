// Runs the real main on a simulated machine, for the tests in commands/. Those have a file for each
// subject, and these are the helpers that several of them use.
import random
import server/scenarios { CommandResult, run_command, write_file }
import ./plain_streets
import ./rides {
  any_busy_rows, any_rows, header, knock, laps, passes_of, ride, shaken, splitting_group, tour,
  wild_chain,
}

pub const streets_heading = "segment,score,rms,passes,longest_m,note"
pub const routes_heading = "route,seconds,meters,unmeasured_m,dose,verdict"
pub const ease = "route log --routes routes --within 10m --ease"

pub fn with_tool(scene: fn()) { scenarios.run(main, autostart: false, scene) }

pub fn write_log(name: Str, rows: [Text]) { write_file(name, header + rows.join("\n")) }

pub fn write_routes(rows: [Text]) {
  write_file("routes", "route,segment,meters,seconds\n" + rows.join("\n"))
}

// Asphalt scores 100 and Brick 300, and each has a pass of 100 m.
pub fn with_town(scene: fn()) {
  with_tool(() => {
    write_log(
      "log",
      List.filled(12, ride("a", "Asphalt", 100)) + List.filled(12, ride("a", "Brick", 300)),
    )
    write_routes([
      "direct,Brick,100,24", "canal,Asphalt,100,24", "canal,Bridge,0,40.5", "alley,Steeg,50,12",
    ])
    scene()
  })
}

// Kade scores 100 and Brick 300, and each has a pass of 50 m.
pub fn with_two_streets(scene: fn()) {
  with_tool(() => {
    write_log("log", tour("tulp", [("Kade", 100), ("Brick", 300)]))
    scene()
  })
}

pub fn printed(lines: [Str]) -> CommandResult { CommandResult { stdout: lines.join("\n") + "\n" } }

pub fn refused(message: Str) -> CommandResult {
  CommandResult { exit_code: 2, stderr: "bumpmap: {message}\n" }
}

// Returns the cells of the rows below the heading.
pub fn cells_of(command: Str) -> List<List<Text>> {
  answer = run_command("{command} --csv")
  expect answer.exit_code == 0
  answer.stdout.lines()[1..].map(line => line.split(',').map(cell => copy cell))
}

pub fn gains_and_scores(rows: [Text]) -> List<CommandResult> {
  write_log("log", rows)
  answers = ["bikes", "streets"].map(command => run_command("{command} log --csv"))
  expect answers.all(answer => answer.exit_code == 0)
  answers
}

test "logs with a wild gain give a message and no results" with scenarios {
  with_tool(() => {
    write_log("log", wild_chain())
    expect run_command(each("bikes log", "streets log", "odd log"))
      == refused("0 with 0-20 kg is over a million times off from the other bikes")
  })
}

test "bikes compares setups across logs" with scenarios {
  with_tool(() => {
    write_log("one", [ride("stiff", "Dam", 400), ride("loner", "Spui", 50)])
    write_log("two", [
      ride("soft", "Dam", 100, load_kg: 30),
      ride("soft", "Rokin", 70, load_kg: 30),
    ])
    expect run_command("bikes one two") == printed([
      "bike   load_kg     gain  passes",
      "loner     0-20  unknown       0",
      "soft     20-40     0.50       2",
      "stiff     0-20     2.00       1",
    ])
  })
}

test "streets lists the roughest first, and gives no score to the unmeasured" with scenarios {
  with_tool(() => {
    write_log("log", [
      ride("a", "Dead", 0),
      ride("a", "Spui", 90),
      ride("a", "Rokin", 700),
      ride("a", "Dam", 90),
    ])
    expect run_command("streets log") == printed([
      "segment    score      rms  passes  longest_m  note",
      "Rokin        700      700       1          8",
      "Dam           90       90       1          8",
      "Spui          90       90       1          8",
      "Dead     unknown  unknown       0          0  flat readings",
    ])
  })
}

test "route recommends the gentlest that's on time" with scenarios {
  with_town(() => {
    expect run_command("route log --routes routes --within 1m30s") == printed([
      "route   seconds  meters  unmeasured_m  dose  verdict",
      "direct       24     100             0   664  on time",
      "canal      64.5     100             0   221  recommended",
      "alley        12      50            50  1861  on time",
      "",
      "Take canal: 64.5s of the 90s allowed.",
    ])

    expect run_command("route log --routes routes --within 1m --csv") == printed([
      "route,seconds,meters,unmeasured_m,dose,verdict",
      "direct,24,100,0,664,recommended",
      "canal,64.5,100,0,221,late",
      "alley,12,50,50,1861,on time",
    ])
  })
}

test "route names the unmeasured streets on the way" with scenarios {
  with_town(() => {
    expect run_command("route log --routes routes --within 12s").stdout.ends_with(
      "Take alley: 12s of the 12s allowed.\nNot fully measured, so assumed to score 1000: Steeg\n"
    )
  })
}

test "a route never has more unmeasured meters than meters" with scenarios {
  with_town(() => {
    write_routes(["a,Steeg,64.4,15", "a,Hof,0.2,1", "a,Stoep,0.4,1", "b,Steeg,10.2,3"])
    output = run_command("route log --routes routes --within 1m --csv").stdout
    expect output.contains(each("\na,17,65,65,", "\nb,3,10,10,"))
  })
}

test "the unmeasured meters are shown as a part of the meters" (seed: u32) with scenarios {
  var rng = random.new(seed)
  legs = List.filled_by(1 + rng.below(4), _ => {
    (if rng.below(3) == 0 { "Brick" } else { "Steeg" }, rng.below(10.pow(1 + rng.below(3))))
  })

  with_town(() => {
    write_routes(legs.map(((segment, tenths)) => "a,{segment},{tenths / 10}.{tenths % 10},4"))
    output = run_command("route log --routes routes --within 1m --csv").stdout
    [_, _, some(meters), some(unmeasured), ..] =
      output.lines()[1].split(',').map(n => n.to_int()) else panic("the table has the route")

    expect unmeasured <= meters

    // Brick's pass is 100 m, which covers a visit of up to 133.3 m.
    visits = legs
      .filter(leg => leg.1 > 0)
      .chunks_by(leg => leg.0)
      .map(visit => (visit[0].0, visit.sum(leg => leg.1)))
    expect (unmeasured > 0)
      == visits.any(((segment, tenths)) => segment == "Steeg" or tenths > 1333)
    if legs.all(leg => leg.0 == "Steeg") { expect unmeasured == meters }
  })
}

test "route recommends nothing when all are late" with scenarios {
  with_town(() => {
    output = run_command("route log --routes routes --within 11s")
    expect output.exit_code == 1
    expect output.stderr == "bumpmap: no route arrives within 11s. The quickest is alley, at 12s\n"
    expect output.stdout.count("late") == 3 and not output.stdout.contains("Take")
  })
}

test "splitting a leg doesn't hide an unmeasured street" with scenarios {
  with_tool(() => {
    write_log("log", [
      shaken("tulp,25,Singel,15,2.5", 100, 48),
      shaken("tulp,25,Rokin,15,1", 300, 48),
    ])
    write_routes([
      "canal,Singel,100,24", "canal,Torensluis,0,20", "brick,Rokin,200,48", "canal,Singel,100,24",
    ])
    expect run_command("route log --routes routes --within 2m --csv") == printed([
      routes_heading,
      "canal,68,200,200,2632,on time",
      "brick,48,200,0,790,recommended",
    ])
  })
}

test "legs are judged together until another segment is ridden, each at its own speed"
    with scenarios {
  with_tool(() => {
    write_log("log", [
      shaken("tulp,25,Singel,18,1", 120, 18),
      shaken("tulp,25,Rokin,18,1", 240, 10),
    ])
    write_routes([
      "just covered,Singel,80,16",
      "just covered,Singel,40,16",
      "just over,Singel,80,16",
      "just over,Singel,41,16",
      "loop,Singel,100,20",
      "loop,Rokin,50,10",
      "loop,Singel,100,20",
      "flat out,Rokin,25,0.9",
    ])
    expect run_command("route log --routes routes --within 1m --csv") == printed([
      routes_heading,
      "just covered,32,120,0,255,recommended",
      "just over,32,121,121,2322,on time",
      "loop,50,250,0,452,on time",
      "flat out,0.9,25,0,551,on time",
    ])
  })
}

test "one bump doesn't calibrate a bike" with scenarios {
  with_tool(() => {
    write_log("log", [
      shaken("tulp,25,Singel,15,1", 150, 24),
      shaken("tulp,25,Dam,15,1", 100, 22) + " 1900 100",
      "molen,25,Dam,14.4,1,1900 100",
      shaken("molen,25,Begijnhof,15,1", 400, 24),
    ])
    expect run_command("streets log --csv") == printed([
      streets_heading,
      "Dam,484,277,1,100,",
      "Singel,150,150,1,100,",
      "Begijnhof,unknown,unknown,0,0,bike not calibrated",
    ])
  })
}

test "half of the longest sound pass calibrates a bike, and less still counts in a score"
    with scenarios {
  with_tool(() => {
    write_log("log", [
      shaken("tulp,25,Dam,15,1", 100, 24),
      shaken("molen,25,Dam,15,1", 400, 12),
      shaken("molen,25,Spui,15,1", 200, 24),
      shaken("molen,25,Dam,15,1", 1200, 6),
      shaken("tulp,25,Spui,15,1", 0, 60),
    ])
    expect run_command("streets log --csv")
      == printed([streets_heading, "Dam,376,293,3,100,", "Spui,100,100,1,100,"])
  })
}

fn with_kerb(scene: fn()) {
  with_tool(() => {
    rounds = [100, 100, 1500].flat_map(swing => tour("tulp", [("Asphalt", swing), ("Brick", 300)]))
    write_log("log", rounds + tour("tulp", [("Asphalt", 100)]))
    write_routes(["smooth,Asphalt,50,12", "bumpy,Brick,50,12", "alley,Steeg,50,12"])
    scene()
  })
}

test "one kerb doesn't send the cake over brick" with scenarios {
  with_kerb(() => {
    expect run_command("route log --routes routes --within 30s") == printed([
      "route   seconds  meters  unmeasured_m  dose  verdict",
      "smooth       12      50             0   186  recommended",
      "bumpy        12      50             0   558  on time",
      "alley        12      50            50  1861  on time",
      "",
      "Take smooth: 12s of the 30s allowed.",
      "Odd passes were set aside on: Asphalt",
    ])
  })
}

test "--keep-odd counts every pass" with scenarios {
  with_kerb(() => {
    expect run_command("route log --routes routes --within 30s --keep-odd") == printed([
      "route   seconds  meters  unmeasured_m  dose  verdict",
      "smooth       12      50             0  1975  on time",
      "bumpy        12      50             0   558  recommended",
      "alley        12      50            50  1975  on time",
      "",
      "Take bumpy: 12s of the 30s allowed.",
    ])
    expect run_command("streets log --csv --keep-odd")
      == printed([streets_heading, "Asphalt,1061,755,4,50,", "Brick,300,300,3,50,"])
    expect run_command("bikes --keep-odd log --csv")
      == printed(["bike,load_kg,gain,passes", "tulp,20-40,1.00,7"])

    refusal = run_command("{each("passes", "odd")} log --keep-odd")
    expect refusal.exit_code == 2 and refusal.stdout == ""
  })
}

// Each bike has an odd pass on Dam. Tulp's is brief, and molen's has a stop in it.
fn two_mishaps() -> (List<Text>, List<Text>) {
  tulp =
    tour("tulp", [("Dam", 100), ("Spui", 200)]).repeat(3) + [shaken("tulp,25,Dam,15,1", 700, 2)]
  molen = tour("molen", [("Dam", 200), ("Spui", 400)]) + [
    shaken("molen,25,Dam,15,1", 200, 6),
    "molen,25,Dam,0,1,9000 -9000",
    "molen,25,Dam,15,1,1200 800 7000 -5000 1200 800",
    shaken("molen,25,Spui,60,1", 800, 4),
    shaken("molen,25,Kade,15,1", 1200, 12),
  ]

  (tulp, molen)
}

test "bikes are calibrated again without their odd passes" with scenarios {
  with_tool(() => {
    (tulp, molen) = two_mishaps()
    write_log("tulp.csv", tulp)
    write_log("molen.csv", molen)
    expect run_command("bikes tulp.csv molen.csv --csv")
      == printed(["bike,load_kg,gain,passes", "molen,20-40,1.41,4", "tulp,20-40,0.71,6"])
  })
}

test "a bike whose only pass is odd is still listed" with scenarios {
  with_tool(() => {
    write_log("log", laps("a", "Dam", [100, 100, 100]) + [knock("b", "Dam")])
    expect run_command("bikes log --csv")
      == printed(["bike,load_kg,gain,passes", "a,0-20,1.00,3", "b,0-20,unknown,0"])
  })
}

test "a gain that's only wild in the second fit refuses the logs" with scenarios {
  with_tool(() => {
    // Each bike of a chain shakes 900 times less than the last. One more at each end keeps the
    // gains centered, until the soft one loses its only link.
    var rows = laps("4", "end", [100, 100, 100]) + [knock("soft", "end")]
    rows.extend([ride("0", "start", 100), ride("stiff", "start", 100)])
    for i in 0..4 {
      rows.extend([ride("{i}", "s{i}", 9000), ride("{i + 1}", "s{i}", 10)])
    }

    write_log("log", rows)
    expect run_command("bikes log --keep-odd").exit_code == 0
    expect run_command(each("bikes log", "streets log", "odd log"))
      == refused("4 with 0-20 kg is over a million times off from the other bikes")
  })
}

test "streets says how many odd passes each had" with scenarios {
  with_tool(() => {
    streets: List<(Str, List<Int>)> = [
      ("Two of eight", [100, 900, 100, 100, 250, 100, 100, 100]),
      ("Two of seven", [100, 900, 100, 100, 900, 100, 100]),
      ("Few", [100, 100, 900, 0]),
      ("Once", [100, 100, 100, 300, 900]),
      ("Twice", [100, 100, 100, 200]),
      ("Over", [100, 201, 100, 100]),
      ("Gentle", [400, 400, 20, 400]),
    ]

    var rows = List<Text>()
    for round in 0..8 {
      rows.append(tour("tulp", streets.filter_map(street => (street.0, try street.1.get(round)))))
      if round < 2 { rows.push(shaken("tulp,25,Few,15,1", [100, 2000][round], 2)) }
    }

    write_log("log", rows)
    expect run_command("streets log --csv") == printed([
      streets_heading,
      "Few,999,670,5,50,",
      "Two of seven,658,488,7,50,",
      "Gentle,372,347,4,50,",
      "Once,214,173,4,50,1 odd pass",
      "Twice,148,132,4,50,",
      "Over,100,100,3,50,1 odd pass",
      "Two of eight,100,100,6,50,2 odd passes",
    ])
  })
}

test "a bike whose only link is odd isn't calibrated" with scenarios {
  with_tool(() => {
    write_log(
      "log",
      tour("tulp", [("Dam", 100), ("Spui", 200), ("Dam", 100), ("Spui", 200), ("Dam", 100)])
        + ["molen,25,Dam,15,4,{"1100 900 ".repeat(12)}6000 -4000{" 1100 900".repeat(11)}"]
        + tour("molen", [("Kade", 600)]),
    )
    expect run_command("streets log --csv") == printed([
      streets_heading,
      "Spui,200,200,2,50,",
      "Dam,100,100,3,50,1 odd pass",
      "Kade,unknown,unknown,0,0,bike not calibrated",
    ])
  })
}

test "the advice names each ridden street that had odd passes once, in riding order"
    with scenarios {
  with_tool(() => {
    rounds = [100, 100, 600].flat_map(swing => {
      [shaken("tulp,25,Singel,15,1", 100, 14)] + tour("tulp", [("Dam", 100), ("Brug", swing)])
    })

    // The only pass that covers 100 m of Singel is odd.
    last = [shaken("tulp,25,Singel,15,1", 800, 24)] + tour("tulp", [("Dam", 500), ("Brug", 100)])
    write_log("log", rounds + last)
    write_routes(["only,Singel,100,24", "only,Brug,0,10", "only,Dam,25,6", "only,Dam,25,6"])
    expect run_command("route log --routes routes --within 50s") == printed([
      "route  seconds  meters  unmeasured_m  dose  verdict",
      "only        46     150           100  2213  recommended",
      "",
      "Take only: 46s of the 50s allowed.",
      "Not fully measured, so assumed to score 1000: Singel",
      "Odd passes were set aside on: Singel; Dam",
    ])
    expect run_command("route log --routes routes --within 50s --csv")
      == printed([routes_heading, "only,46,150,100,2213,recommended"])

    write_routes(["a,Singel,0,5", "a,Dam,25,6", "a,Singel,25,6", "a,Dam,25,6", "late,Brug,25,60"])
    expect run_command("route log --routes routes --within 50s").stdout
      .ends_with("allowed.\nOdd passes were set aside on: Dam; Singel\n")
  })
}

test "a street that's left unknown keeps its note, and is still named in the advice"
    with scenarios {
  with_tool(() => {
    write_log("log", splitting_group())
    write_routes(["only,Dam,8,2"])
    expect run_command("streets log --csv").stdout
      .contains("\nDam,unknown,unknown,0,0,bike not calibrated\n")
    expect run_command("route log --routes routes --within 1m").stdout
      .ends_with("assumed to score 1000: Dam\nOdd passes were set aside on: Dam\n")
  })
}

const odd_heading = "start,segment,bike,load_kg,meters,score,usual,peak_mg,peak_line,peak_reading"

test "odd lists the odd passes, with the scores that were compared" with scenarios {
  with_tool(() => {
    (tulp, molen) = two_mishaps()
    write_log("tulp.csv", tulp)
    input = header + molen.join("\n")
    expect run_command("odd tulp.csv - --csv", input: input) == printed([
      odd_heading,
      "tulp.csv:8,Dam,tulp,20-40,8.3,1354,193,700,8,1",
      "stdin:4,Dam,molen,20-40,50.0,1981,193,6000,6,3",
    ])
    expect run_command("odd - tulp.csv", input: input) == printed([
      "start       segment  bike   load_kg  meters  score  usual  peak_mg  peak_line  peak_reading",
      "stdin:4     Dam      molen    20-40    50.0   1981    193     6000          6             3",
      "tulp.csv:8  Dam      tulp     20-40     8.3   1354    193      700          8             1",
    ])
  })
}

test "loading, speed and a stiff bike aren't odd, which leaves just the heading" with scenarios {
  with_tool(() => {
    rows = tour("tulp", [("Dam", 100), ("Spui", 200)]).repeat(3) + [
      shaken("tulp,25,Dam,15,1", 100, 6),
      "tulp,25,Dam,0,1,9000 -9000",
      "tulp,25,Dam,3.6,1,9000 -9000",
      "tulp,25,Dam,1,1,1000 1000",
      shaken("tulp,25,Dam,15,1", 100, 6),
      "tulp,25,Spui,90,1,1490 510",
    ]

    write_log("log", rows + tour("molen", [("Dam", 300), ("Spui", 600)]))
    expect run_command("odd log --csv") == printed([odd_heading])
  })
}

test "odd refuses what streets does, and lists nothing first" with scenarios {
  with_kerb(() => {
    write_log("bad", ["a,0,Dam,fast,1,1"])
    logs = each("log bad", "log gone", "log -")
    answer = run_command("odd {logs}")
    expect answer.exit_code == 2 and answer.stdout == "" and answer == run_command("streets {logs}")
  })
}

test "odd lists just the passes that are set aside, as passes does" (seed: u32) with scenarios {
  var rng = random.new(seed)
  logs = [any_rows(edit rng).first_items(8) + any_busy_rows(edit rng), any_busy_rows(edit rng)]
  passes = logs.flat_map(rows => passes_of(rows))
  odd = plain_streets.odd_in(passes)
  (measured, _) = plain_streets.streets_of(passes, odd.keys())
  with_tool(() => {
    write_log("one", logs[0])
    write_log("two", logs[1])
    all = cells_of("passes one two")
    listed = cells_of("odd one two")
    expect listed == odd.map((i, scores) => {
      all[i][..4].list()
        + [all[i][5], "{scores.0}", "{scores.1}", all[i][9], all[i][11], all[i][12]]
    })

    for row in cells_of("streets one two") {
      street = measured.get(row[0]) else continue
      count = listed.count(pass => pass[1] == row[0])
      expect row[1] == "{street.score}" and row[3] == "{street.passes}"
      expect row[5] == if count == 0 { "" } else { count.with_noun("odd pass", "odd passes") }
    }
  })
}

test "no reading of an odd pass changes a gain, a score or a dose" (seed: u32) with scenarios {
  var rng = random.new(seed)
  rows = any_busy_rows(edit rng)
  with_tool(() => {
    write_routes(List.filled_by(9, i => "route {i % 3},street {i},15,4"))
    route = "route log --routes routes --within 1m"
    before = gains_and_scores(rows) + [run_command(route)]
    odd = cells_of("odd log")

    // Each odd pass's peak is made sharper. That changes the first fit, and so maybe what's odd.
    var sharper = copy rows
    for pass in odd {
      [.., some(line), some(reading)] = pass.map(cell => cell.to_int()) else panic("it has a peak")
      (labels, some(cell)) = rows[line - 2].cut_last(',') else panic("a row has commas")
      var readings = cell.words().filter_map(word => word.to_int())
      readings[reading - 1] += rng.between(1, 300)
      sharper[line - 2] = "{labels},{readings.map(mg => "{mg}").join(" ")}"
    }

    after = gains_and_scores(sharper) + [run_command(route)]
    if cells_of("odd log").map(pass => pass[0]) == odd.map(pass => pass[0]) {
      expect after == before
    }
  })
}

fn with_canals(scene: fn()) {
  with_tool(() => {
    streets: List<(Str, Int)> = [("Dam", 100), ("Singel", 500), ("Spui", 499), ("Kade", 600)]
    write_log("log", tour("tulp", streets, meters: 100))
    write_routes(["canal,Dam,100,24", "canal,Singel,100,20", "quay,Kade,100,20", "quay,Spui,60,12"])
    scene()
  })
}

const canals_table: List<Str> = [
  "route  seconds  meters  unmeasured_m  dose  verdict",
  "canal       44     200             0  1159  recommended",
  "quay        32     160             0  1480  on time",
  "",
]

test "--ease says where to slow down, and leaves the table as it was" with scenarios {
  with_canals(() => {
    expect run_command("{ease} 400") == printed(
      canals_table + [
        "Take canal: 60s of the 600s allowed.",
        "For a dose of 1001 instead of 1159, keep to 10 km/h on: Singel",
      ]
    )
    expect run_command("{ease} {each(501, 100_000)}")
      == printed(canals_table + ["Take canal: 44s of the 600s allowed."])
    expect run_command("route log --routes routes --within 10m --csv --ease 400")
      == printed([routes_heading, "canal,44,200,0,1159,recommended", "quay,32,160,0,1480,on time"])
  })
}

test "no leg is eased if that would make the route late, even by a microsecond" with scenarios {
  with_canals(() => {
    command = "route log --routes routes --ease 400 --within"
    expect run_command("{command} 1m") == printed(
      canals_table + [
        "Take canal: 60s of the 60s allowed.",
        "For a dose of 1001 instead of 1159, keep to 10 km/h on: Singel",
      ]
    )

    limit = each("44s", "59.999s", "59.999999s")
    expect run_command("{command} {limit}") == CommandResult {
      ..printed(canals_table + ["Take canal: 44s of the {limit} allowed."]),
      stderr: "bumpmap: no leg is eased, since the route would then take 60s of the {limit} allowed\n",
    }
  })
}

test "--ease changes nothing with --csv, or if every route is late" with scenarios {
  with_canals(() => {
    command = "route log --routes routes --within {each("50s --csv", "30s")}"
    expect run_command("{command} --ease 400") == run_command(command)
  })
}

test "each eased street is named once, in the order of their first eased legs" with scenarios {
  with_canals(() => {
    write_routes([
      "round,Singel,0,15",
      "round,Kade,50,10",
      "round,Kade,0,30",
      "round,Kade,50,9",
      "round,Spui,100,20",
      "round,Singel,100,18",
      "round,Dam,100,24",
      "round,Kade,25,5",
    ])
    expect run_command("{ease} 500") == printed([
      "route  seconds  meters  unmeasured_m  dose  verdict",
      "round      131     425             0  1716  recommended",
      "",
      "Take round: 170s of the 600s allowed.",
      "For a dose of 1523 instead of 1716, keep to 10 km/h on: Kade; Singel",
    ])

    write_routes(["a,Singel,10,9", "a,Kade,10,2", "a,Singel,10,2"])
    expect run_command("{ease} 500").stdout.ends_with(" on: Kade; Singel\n")
  })
}

test "a rough street that's already ridden slowly isn't named" with scenarios {
  with_canals(() => {
    write_routes([
      "canal,Kade,100,36",
      "canal,Singel,50,25",
      "canal,Singel,12.34,2",
      "canal,Spui,10.01,2.5",
      "canal,Dam,100,20",
    ])
    expect run_command("{ease} 400") == printed([
      "route  seconds  meters  unmeasured_m  dose  verdict",
      "canal     85.5     272             0  1300  recommended",
      "",
      "Take canal: 89.046s of the 600s allowed.",
      "For a dose of 1277 instead of 1300, keep to 10 km/h on: Singel; Spui",
    ])
  })
}

test "easing doesn't change which route is chosen" with scenarios {
  with_canals(() => {
    write_routes(["brick,Spui,100,20", "cobbles,Singel,100,20"])
    expect run_command("{ease} 500") == printed([
      "route    seconds  meters  unmeasured_m  dose  verdict",
      "brick         20     100             0  1156  recommended",
      "cobbles       20     100             0  1158  on time",
      "",
      "Take brick: 20s of the 600s allowed.",
    ])
  })
}

test "unmeasured streets are eased by their assumed score, ahead of the other lines"
    with scenarios {
  with_tool(() => {
    streets: List<(Str, Int)> = [
      ("Dam", 100),
      ("Singel", 500),
      ("Dam", 100),
      ("Spui", 499),
      ("Dam", 100),
      ("Kade", 600),
      ("Dam", 900),
    ]

    write_log("log", tour("tulp", streets, meters: 100))
    write_routes([
      "north,Dam,100,20",
      "north,Steeg,50,10",
      "north,Singel,100,20",
      "north,Kade,100,20",
      "north,Singel,200,40",
    ])
    expect run_command("{ease} 1000") == printed([
      "route  seconds  meters  unmeasured_m  dose  verdict",
      "north      110     550           250  2967  recommended",
      "",
      "Take north: 166s of the 600s allowed.",
      "For a dose of 2586 instead of 2967, keep to 10 km/h on: Steeg; Singel",
      "Not fully measured, so assumed to score 1000: Steeg; Singel",
      "Odd passes were set aside on: Dam",
    ])

    // Dam scores 100, or 636 with its odd pass.
    expect run_command("{ease} {each("636", "637 --keep-odd")}").stdout
      .contains("on: Steeg; Singel\n")
    expect run_command("{ease} 636 --keep-odd").stdout.contains("on: Dam; Steeg; Singel\n")
  })
}

test "an eased street's name can't add a line, or act on the terminal" with scenarios {
  with_canals(() => {
    write_routes(["a,\"St\u{1b}ee\rg\",50,10"])
    output = run_command("{ease} 1").stdout
    expect output.contains("km/h on: St") and output.lines().size == 6
    expect not output.contains("\u{1b}")
  })
}

test "--ease takes a whole number from 1 to 100,000, and only on route" with scenarios {
  with_canals(() => {
    answer = run_command(
      each(
        "{ease} 0",
        "{ease} 100001",
        "{ease} -1",
        "{ease} 400.5",
        "{ease} rough",
        ease,
        "passes log --ease 400",
        "bikes log --ease 400",
        "streets log --ease 400",
        "odd log --ease 400",
      )
    )
    expect answer.exit_code == 2 and answer.stdout == "" and answer.stderr.contains("--ease")
  })
}

data PlainLeg { segment: Text, cm: Int, ms: Int }

fn write_legs(legs: [PlainLeg]) {
  write_routes(legs.map(leg => "r,{leg.segment},{F64(leg.cm) / 100.0},{F64(leg.ms) / 1000.0}"))
}

// The plain version of easing, in whole numbers, for the log of `with_canals`.
fn plainly_eased(legs: [PlainLeg], rough_score: Int) -> List<PlainLeg> {
  scores = Map<Text, Int>.of_pairs([("Dam", 100), ("Singel", 500), ("Spui", 499), ("Kade", 600)])
  visits = legs.filter(leg => leg.cm > 0).chunks_by(leg => copy leg.segment)
  legs.map(leg => {
    is_rough = visits.any(visit => {
      is_covered = 3 * visit.sum(part => part.cm) <= 4 * 10_000
      charged = if is_covered { scores.get(leg.segment) else 1000 } else { 1000 }
      visit[0].segment == leg.segment and charged >= rough_score
    })

    PlainLeg { ..leg, ms: if is_rough { max(leg.ms, (36 * leg.cm + 5) / 10) } else { leg.ms } }
  })
}

test "the advice is what the eased times get in the file, and is never late" (seed: u32)
    with scenarios {
  var rng = random.new(seed)
  legs = List.filled_by(rng.between(1, 7), _ => {
    cm = if rng.below(5) == 0 { 0 } else { rng.below([9, 9000, 20_000][rng.below(3)]) }
    near_eased = 36 * cm / 10 + rng.between(-1, 2)
    ms = max(1, if rng.below(3) == 0 { near_eased } else { cm * rng.between(4, 45) / 10 + 1 })
    PlainLeg { segment: ["Dam", "Singel", "Spui", "Kade", "Steeg"][rng.below(5)], cm, ms }
  })

  score = [1, 101, 499, 500, 501, 1000, 1001][rng.below(7)]
  eased = plainly_eased(legs, score)
  var names = List<Text>()
  for i, leg in eased {
    if leg != legs[i] { names.push_unique(leg.segment) }
  }

  (planned_ms, eased_ms) = (legs.sum(leg => leg.ms), eased.sum(leg => leg.ms))
  with_canals(() => {
    command = "route log --routes routes --within {eased_ms}ms"
    write_legs(eased)
    (dose, take_line) = (cells_of(command)[0][4], run_command(command).stdout.lines()[3])

    write_legs(legs)
    planned_dose = cells_of(command)[0][4]
    expect (dose.to_int() else panic("it's a number"))
      <= (planned_dose.to_int() else panic("it's a number"))

    var lines = run_command(command).stdout.lines().map(line => copy line)
    lines[3] = take_line
    if eased_ms > planned_ms {
      lines.insert(
        4,
        "For a dose of {dose} instead of {planned_dose}, keep to 10 km/h on: {names.join("; ")}",
      )

      tight = "route log --routes routes --within {rng.between(planned_ms, eased_ms - 1)}ms"
      late = run_command("{tight} --ease {score}")
      expect late.stdout == run_command(tight).stdout and late.exit_code == 0
    }

    expect run_command("{command} --ease {score}") == printed(lines.map(line => line[..]))
  })
}

test "braking for cobbles doesn't hide them" with scenarios {
  with_tool(() => {
    write_log("log", [
      shaken("tulp,25,Kade,18,1", 100, 6),
      shaken("tulp,25,Kade,18,1", 600, 2),
      shaken("tulp,25,Dam,18,1", 100, 6),
      shaken("tulp,25,Dam,4.5,1", 375, 8),
    ])
    write_routes(["kade,Kade,40,8", "dam,Dam,40,8"])
    expect run_command("route log --routes routes --within 1m") == printed([
      "route  seconds  meters  unmeasured_m  dose  verdict",
      "kade         8      40             0   715  recommended",
      "dam          8      40             0   892  on time",
      "",
      "Take kade: 8s of the 60s allowed.",
    ])
  })
}

test "30 m of asphalt and 10 m of cobbles score the same at any speeds and rates" with scenarios {
  with_tool(() => {
    write_log("log", [
      shaken("tulp,25,Steady,18,1", 100, 6),
      shaken("tulp,25,Steady,18,1", 750, 2),
      shaken("tulp,25,Slow,4.5,1", 50, 24),
      shaken("tulp,25,Slow,4.5,1", 375, 8),
      shaken("tulp,25,Braking,18,1", 100, 6),
      shaken("tulp,25,Braking,4.5,1", 375, 8),
      shaken("tulp,25,Sprint,4.5,1", 50, 24),
      shaken("tulp,25,Sprint,18,1", 750, 2),
      shaken("tulp,25,Rates,18,4", 100, 24),
      shaken("tulp,25,Rates,18,1", 750, 2),
    ])
    expect run_command("streets log --csv") == printed([
      streets_heading,
      "Braking,484,351,1,40,",
      "Rates,484,351,1,40,",
      "Slow,484,351,1,40,",
      "Sprint,484,351,1,40,",
      "Steady,484,351,1,40,",
    ])
  })
}

test "a change of speed and rate within a pass doesn't skew a gain" with scenarios {
  with_tool(() => {
    write_log("log", [
      shaken("tulp,25,Dam,18,1", 100, 6),
      shaken("tulp,25,Dam,18,1", 750, 2),
      shaken("molen,25,Dam,18,4", 400, 24),
      shaken("molen,25,Dam,4.5,1", 1500, 8),
    ])
    expect run_command("bikes log --csv")
      == printed(["bike,load_kg,gain,passes", "molen,20-40,2.00,1", "tulp,20-40,0.50,1"])
  })
}

test "a pass of exactly three quarters measures a leg, for --ease too" with scenarios {
  with_tool(() => {
    write_log(
      "log",
      [shaken("tulp,25,Kade,12,1", 100, 8) + " 1100", shaken("tulp,25,Brick,12,1", 300, 12)]
        + List.filled(27, shaken("tulp,25,Singel,10,2", 100, 2)),
    )
    write_routes([
      "asphalt,Kade,40,12", "brick,Brick,40,12", "canal,Singel,100,40", "longer,Singel,100.001,40",
    ])
    expect run_command("route log --routes routes --within 1m") == printed([
      "route    seconds  meters  unmeasured_m  dose  verdict",
      "asphalt       12      40             0   186  recommended",
      "brick         12      40             0   558  on time",
      "canal         40     100             0   238  on time",
      "longer        40     100           100  1948  on time",
      "",
      "Take asphalt: 12s of the 60s allowed.",
    ])

    write_routes(["a,Kade,40,12", "a,Singel,100,20"])
    expect run_command("{ease} 1000").stdout.ends_with("Take a: 32s of the 600s allowed.\n")
    write_routes(["a,Kade,40.001,12", "a,Singel,100.001,20"])
    expect run_command("{ease} 1000").stdout.contains("km/h on: Kade; Singel\n")
  })
}

test "splitting an unmeasured leg doesn't win a tie for a slower route" with scenarios {
  with_tool(() => {
    write_log("log", [shaken("tulp,25,Kade,18,1", 100, 8)])
    write_routes([
      "bridge,Steeg,10.1,3", "bridge,Brug,0,300", "bridge,Steeg,20.2,6", "longer,Steeg,30.301,9",
      "direct,Steeg,30.3,9",
    ])
    expect run_command("route log --routes routes --within 10m") == printed([
      "route   seconds  meters  unmeasured_m  dose  verdict",
      "bridge      309      30            30  1557  on time",
      "longer        9      30            30  1557  on time",
      "direct        9      30            30  1557  recommended",
      "",
      "Take direct: 9s of the 600s allowed.",
      "Not fully measured, so assumed to score 1000: Steeg",
    ])
  })
}

test "no street is eased if there's only time to ease some of them" with scenarios {
  with_tool(() => {
    write_log("log", [
      shaken("tulp,25,Brick,18,1", 300, 20),
      shaken("tulp,25,Singel,18,1", 200, 20),
    ])
    write_routes(["canal,Brick,100,20", "canal,Singel,100,20"])
    expect run_command("route log --routes routes --within 1m --ease 150") == CommandResult {
      ..printed([
        "route  seconds  meters  unmeasured_m  dose  verdict",
        "canal       40     200             0   664  recommended",
        "",
        "Take canal: 40s of the 60s allowed.",
      ]),
      stderr: "bumpmap: no leg is eased, since the route would then take 72s of the 60s allowed\n",
    }
  })
}

test "a route that's a millisecond late is still listed, and the quickest is named" with scenarios {
  with_two_streets(() => {
    write_routes(["canal,Kade,50,12", "canal,Brug,0,40.5", "bumpy,Brick,50,12"])
    expect run_command("route log --routes routes --within 11999ms") == CommandResult {
      ..printed([
        "route  seconds  meters  unmeasured_m  dose  verdict",
        "canal     52.5      50             0   186  late",
        "bumpy       12      50             0   558  late",
      ]),
      exit_code: 1,
      stderr: "bumpmap: no route arrives within 11.999s. The quickest is bumpy, at 12s\n",
    }
  })
}

test "a visit that's just too long is unmeasured, and a little is shown as 1 m" with scenarios {
  with_two_streets(() => {
    write_routes([
      "third,Kade,66.6666666666667,16", "longer,Kade,66.667,16", "step,Kade,50,12",
      "step,Stoep,0.25,0.06",
    ])
    expect run_command("route log --routes routes --within 1m --csv") == printed([
      routes_heading,
      "third,16,67,0,200,recommended",
      "longer,16,67,67,2000,on time",
      "step,12.06,50,1,497,on time",
    ])
  })
}

test "half a mg is rounded up at any speed, and half a flat pass measures nothing" with scenarios {
  with_tool(() => {
    write_log("log", [
      shaken("tulp,25,Spui,9.6,1", 102, 12),
      shaken("tulp,25,Rokin,21.6,2", 153, 12),
      shaken("tulp,25,Kade,38.4,4", 204, 12),
      shaken("tulp,25,Dam,60,5", 255, 12),
      shaken("tulp,25,Amstel,18,8", 300, 32),
      shaken("tulp,25,Amstel,18,8", 0, 32),
    ])
    expect run_command("streets log") == printed([
      "segment    score      rms  passes  longest_m  note",
      "Dam          128      128       1         40",
      "Kade         128      128       1         32",
      "Rokin        128      128       1         36",
      "Spui         128      128       1         32",
      "Amstel   unknown  unknown       0          0  flat readings",
    ])
  })
}

test "bikes has a row for each band of load, and no name that a spreadsheet would run"
    with scenarios {
  with_tool(() => {
    write_log("log", [
      shaken("=tulp,19.9,Dam,15,1", 400, 12),
      shaken("=tulp,20,Dam,15,1", 100, 12),
      shaken("molen,0,Spui,15,1", 100, 12),
    ])
    expect run_command("bikes log --csv") == printed([
      "bike,load_kg,gain,passes",
      `"'=tulp","0-20","2.00","1"`,
      `"'=tulp","20-40","0.50","1"`,
      "molen,0-20,unknown,0",
    ])
  })
}
