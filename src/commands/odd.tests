// What `odd` lists, and what setting those passes aside does to the other commands.
import random
import server/scenarios { run_command }
import ../main {
  cells_of, gains_and_scores, printed, refused, routes_heading, streets_heading, with_tool,
  write_log, write_routes,
}
import ../plain_streets
import ../rides {
  any_busy_rows, any_rows, header, knock, laps, passes_of, ride, shaken, splitting_group, tour,
}

const odd_heading = "start,segment,bike,load_kg,meters,score,usual,peak_mg,peak_line,peak_reading"

fn with_kerb(scene: fn()) {
  with_tool(() => {
    rounds = [100, 100, 1500].flat_map(swing => tour("tulp", [("Asphalt", swing), ("Brick", 300)]))
    write_log("log", rounds + tour("tulp", [("Asphalt", 100)]))
    write_routes(["smooth,Asphalt,50,12", "bumpy,Brick,50,12", "alley,Steeg,50,12"])
    scene()
  })
}

// Each bike has an odd pass on Dam. Tulp's is brief, and molen's has a stop in it.
fn two_mishaps() -> (List<Text>, List<Text>) {
  tulp =
    tour("tulp", [("Dam", 100), ("Spui", 200)]).repeat(3) + [shaken("tulp,25,Dam,15,1", 700, 2)]
  molen = tour("molen", [("Dam", 200), ("Spui", 400)]) + [
    shaken("molen,25,Dam,15,1", 200, 6),
    "molen,25,Dam,0,1,9000 -9000",
    "molen,25,Dam,15,1,1200 800 7000 -5000 1200 800",
    shaken("molen,25,Spui,60,1", 800, 4),
    shaken("molen,25,Kade,15,1", 1200, 12),
  ]

  (tulp, molen)
}

test "odd lists the odd passes, with the scores that were compared" with scenarios {
  with_tool(() => {
    (tulp, molen) = two_mishaps()
    write_log("tulp.csv", tulp)
    input = header + molen.join("\n")
    expect run_command("odd tulp.csv - --csv", input: input) == printed([
      odd_heading,
      "tulp.csv:8,Dam,tulp,20-40,8.3,1354,193,700,8,1",
      "stdin:4,Dam,molen,20-40,50.0,1981,193,6000,6,3",
    ])
    expect run_command("odd - tulp.csv", input: input) == printed([
      "start       segment  bike   load_kg  meters  score  usual  peak_mg  peak_line  peak_reading",
      "stdin:4     Dam      molen    20-40    50.0   1981    193     6000          6             3",
      "tulp.csv:8  Dam      tulp     20-40     8.3   1354    193      700          8             1",
    ])
  })
}

test "loading, speed and a stiff bike aren't odd, which leaves just the heading" with scenarios {
  with_tool(() => {
    rows = tour("tulp", [("Dam", 100), ("Spui", 200)]).repeat(3) + [
      shaken("tulp,25,Dam,15,1", 100, 6),
      "tulp,25,Dam,0,1,9000 -9000",
      "tulp,25,Dam,3.6,1,9000 -9000",
      "tulp,25,Dam,1,1,1000 1000",
      shaken("tulp,25,Dam,15,1", 100, 6),
      "tulp,25,Spui,90,1,1490 510",
    ]

    write_log("log", rows + tour("molen", [("Dam", 300), ("Spui", 600)]))
    expect run_command("odd log --csv") == printed([odd_heading])
  })
}

test "odd refuses what streets does, and lists nothing first" with scenarios {
  with_kerb(() => {
    write_log("bad", ["a,0,Dam,fast,1,1"])
    logs = each("log bad", "log gone", "log -")
    answer = run_command("odd {logs}")
    expect answer.exit_code == 2 and answer.stdout == "" and answer == run_command("streets {logs}")
  })
}

test "odd lists just the passes that are set aside, as passes does" (seed: u32) with scenarios {
  var rng = random.new(seed)
  logs = [any_rows(edit rng).first_items(8) + any_busy_rows(edit rng), any_busy_rows(edit rng)]
  passes = logs.flat_map(rows => passes_of(rows))
  odd = plain_streets.odd_in(passes)
  (measured, _) = plain_streets.streets_of(passes, odd.keys())
  with_tool(() => {
    write_log("one", logs[0])
    write_log("two", logs[1])
    all = cells_of("passes one two")
    listed = cells_of("odd one two")
    expect listed == odd.map((i, scores) => {
      all[i][..4].list()
        + [all[i][5], "{scores.0}", "{scores.1}", all[i][9], all[i][11], all[i][12]]
    })

    for row in cells_of("streets one two") {
      street = measured.get(row[0]) else continue
      count = listed.count(pass => pass[1] == row[0])
      expect row[1] == "{street.score}" and row[3] == "{street.passes}"
      expect row[5] == if count == 0 { "" } else { count.with_noun("odd pass", "odd passes") }
    }
  })
}

test "bikes are calibrated again without their odd passes" with scenarios {
  with_tool(() => {
    (tulp, molen) = two_mishaps()
    write_log("tulp.csv", tulp)
    write_log("molen.csv", molen)
    expect run_command("bikes tulp.csv molen.csv --csv")
      == printed(["bike,load_kg,gain,passes", "molen,20-40,1.41,4", "tulp,20-40,0.71,6"])
  })
}

test "a bike whose only pass is odd is still listed" with scenarios {
  with_tool(() => {
    write_log("log", laps("a", "Dam", [100, 100, 100]) + [knock("b", "Dam")])
    expect run_command("bikes log --csv")
      == printed(["bike,load_kg,gain,passes", "a,0-20,1.00,3", "b,0-20,unknown,0"])
  })
}

test "a gain that's only wild in the second fit refuses the logs" with scenarios {
  with_tool(() => {
    // Each bike of a chain shakes 900 times less than the last. One more at each end keeps the
    // gains centered, until the soft one loses its only link.
    var rows = laps("4", "end", [100, 100, 100]) + [knock("soft", "end")]
    rows.extend([ride("0", "start", 100), ride("stiff", "start", 100)])
    for i in 0..4 {
      rows.extend([ride("{i}", "s{i}", 9000), ride("{i + 1}", "s{i}", 10)])
    }

    write_log("log", rows)
    expect run_command("bikes log --keep-odd").exit_code == 0
    expect run_command(each("bikes log", "streets log", "odd log"))
      == refused("4 with 0-20 kg is over a million times off from the other bikes")
  })
}

test "a bike whose only link is odd isn't calibrated" with scenarios {
  with_tool(() => {
    write_log(
      "log",
      tour("tulp", [("Dam", 100), ("Spui", 200), ("Dam", 100), ("Spui", 200), ("Dam", 100)])
        + ["molen,25,Dam,15,4,{"1100 900 ".repeat(12)}6000 -4000{" 1100 900".repeat(11)}"]
        + tour("molen", [("Kade", 600)]),
    )
    expect run_command("streets log --csv") == printed([
      streets_heading,
      "Spui,200,200,2,50,",
      "Dam,100,100,3,50,1 odd pass",
      "Kade,unknown,unknown,0,0,bike not calibrated",
    ])
  })
}

test "streets says how many odd passes each had" with scenarios {
  with_tool(() => {
    streets: List<(Str, List<Int>)> = [
      ("Two of eight", [100, 900, 100, 100, 250, 100, 100, 100]),
      ("Two of seven", [100, 900, 100, 100, 900, 100, 100]),
      ("Few", [100, 100, 900, 0]),
      ("Once", [100, 100, 100, 300, 900]),
      ("Twice", [100, 100, 100, 200]),
      ("Over", [100, 201, 100, 100]),
      ("Gentle", [400, 400, 20, 400]),
    ]

    var rows = List<Text>()
    for round in 0..8 {
      rows.append(tour("tulp", streets.filter_map(street => (street.0, try street.1.get(round)))))
      if round < 2 { rows.push(shaken("tulp,25,Few,15,1", [100, 2000][round], 2)) }
    }

    write_log("log", rows)
    expect run_command("streets log --csv") == printed([
      streets_heading,
      "Few,999,670,5,50,",
      "Two of seven,658,488,7,50,",
      "Gentle,372,347,4,50,",
      "Once,214,173,4,50,1 odd pass",
      "Twice,148,132,4,50,",
      "Over,100,100,3,50,1 odd pass",
      "Two of eight,100,100,6,50,2 odd passes",
    ])
  })
}

test "one kerb doesn't send the cake over brick" with scenarios {
  with_kerb(() => {
    expect run_command("route log --routes routes --within 30s") == printed([
      "route   seconds  meters  unmeasured_m  dose  verdict",
      "smooth       12      50             0   186  recommended",
      "bumpy        12      50             0   558  on time",
      "alley        12      50            50  1861  on time",
      "",
      "Take smooth: 12s of the 30s allowed.",
      "Odd passes were set aside on: Asphalt",
    ])
  })
}

test "the advice names each ridden street that had odd passes once, in riding order"
    with scenarios {
  with_tool(() => {
    rounds = [100, 100, 600].flat_map(swing => {
      [shaken("tulp,25,Singel,15,1", 100, 14)] + tour("tulp", [("Dam", 100), ("Brug", swing)])
    })

    // The only pass that covers 100 m of Singel is odd.
    last = [shaken("tulp,25,Singel,15,1", 800, 24)] + tour("tulp", [("Dam", 500), ("Brug", 100)])
    write_log("log", rounds + last)
    write_routes(["only,Singel,100,24", "only,Brug,0,10", "only,Dam,25,6", "only,Dam,25,6"])
    expect run_command("route log --routes routes --within 50s") == printed([
      "route  seconds  meters  unmeasured_m  dose  verdict",
      "only        46     150           100  2213  recommended",
      "",
      "Take only: 46s of the 50s allowed.",
      "Not fully measured, so assumed to score 1000: Singel",
      "Odd passes were set aside on: Singel; Dam",
    ])
    expect run_command("route log --routes routes --within 50s --csv")
      == printed([routes_heading, "only,46,150,100,2213,recommended"])

    write_routes(["a,Singel,0,5", "a,Dam,25,6", "a,Singel,25,6", "a,Dam,25,6", "late,Brug,25,60"])
    expect run_command("route log --routes routes --within 50s").stdout
      .ends_with("allowed.\nOdd passes were set aside on: Dam; Singel\n")
  })
}

test "a street that's left unknown keeps its note, and is still named in the advice"
    with scenarios {
  with_tool(() => {
    write_log("log", splitting_group())
    write_routes(["only,Dam,8,2"])
    expect run_command("streets log --csv").stdout
      .contains("\nDam,unknown,unknown,0,0,bike not calibrated\n")
    expect run_command("route log --routes routes --within 1m").stdout
      .ends_with("assumed to score 1000: Dam\nOdd passes were set aside on: Dam\n")
  })
}

test "--keep-odd counts every pass" with scenarios {
  with_kerb(() => {
    expect run_command("route log --routes routes --within 30s --keep-odd") == printed([
      "route   seconds  meters  unmeasured_m  dose  verdict",
      "smooth       12      50             0  1975  on time",
      "bumpy        12      50             0   558  recommended",
      "alley        12      50            50  1975  on time",
      "",
      "Take bumpy: 12s of the 30s allowed.",
    ])
    expect run_command("streets log --csv --keep-odd")
      == printed([streets_heading, "Asphalt,1061,755,4,50,", "Brick,300,300,3,50,"])
    expect run_command("bikes --keep-odd log --csv")
      == printed(["bike,load_kg,gain,passes", "tulp,20-40,1.00,7"])

    refusal = run_command("{each("passes", "odd")} log --keep-odd")
    expect refusal.exit_code == 2 and refusal.stdout == ""
  })
}

test "no reading of an odd pass changes a gain, a score or a dose" (seed: u32) with scenarios {
  var rng = random.new(seed)
  rows = any_busy_rows(edit rng)
  with_tool(() => {
    write_routes(List.filled_by(9, i => "route {i % 3},street {i},15,4"))
    route = "route log --routes routes --within 1m"
    before = gains_and_scores(rows) + [run_command(route)]
    odd = cells_of("odd log")

    // Each odd pass's peak is made sharper. That changes the first fit, and so maybe what's odd.
    var sharper = copy rows
    for pass in odd {
      [.., some(line), some(reading)] = pass.map(cell => cell.to_int()) else panic("it has a peak")
      (labels, some(cell)) = rows[line - 2].cut_last(',') else panic("a row has commas")
      var readings = cell.words().filter_map(word => word.to_int())
      readings[reading - 1] += rng.between(1, 300)
      sharper[line - 2] = "{labels},{readings.map(mg => "{mg}").join(" ")}"
    }

    after = gains_and_scores(sharper) + [run_command(route)]
    if cells_of("odd log").map(pass => pass[0]) == odd.map(pass => pass[0]) {
      expect after == before
    }
  })
}
