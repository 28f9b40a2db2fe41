// What `route --ease` advises.
import random
import server/scenarios { CommandResult, run_command }
import ../main { cells_of, ease, printed, routes_heading, with_tool, write_log, write_routes }
import ../rides { shaken, tour }

const canals_table: List<Str> = [
  "route  seconds  meters  unmeasured_m  dose  verdict",
  "canal       44     200             0  1159  recommended",
  "quay        32     160             0  1480  on time",
  "",
]

fn with_canals(scene: fn()) {
  with_tool(() => {
    streets: List<(Str, Int)> = [("Dam", 100), ("Singel", 500), ("Spui", 499), ("Kade", 600)]
    write_log("log", tour("tulp", streets, meters: 100))
    write_routes(["canal,Dam,100,24", "canal,Singel,100,20", "quay,Kade,100,20", "quay,Spui,60,12"])
    scene()
  })
}

data PlainLeg { segment: Text, cm: Int, ms: Int }

fn write_legs(legs: [PlainLeg]) {
  write_routes(legs.map(leg => "r,{leg.segment},{F64(leg.cm) / 100.0},{F64(leg.ms) / 1000.0}"))
}

// The plain version of easing, in whole numbers, for the log of `with_canals`.
fn plainly_eased(legs: [PlainLeg], rough_score: Int) -> List<PlainLeg> {
  scores = Map<Text, Int>.of_pairs([("Dam", 100), ("Singel", 500), ("Spui", 499), ("Kade", 600)])
  visits = legs.filter(leg => leg.cm > 0).chunks_by(leg => copy leg.segment)
  legs.map(leg => {
    is_rough = visits.any(visit => {
      is_covered = 3 * visit.sum(part => part.cm) <= 4 * 10_000
      charged = if is_covered { scores.get(leg.segment) else 1000 } else { 1000 }
      visit[0].segment == leg.segment and charged >= rough_score
    })

    PlainLeg { ..leg, ms: if is_rough { max(leg.ms, (36 * leg.cm + 5) / 10) } else { leg.ms } }
  })
}

test "--ease says where to slow down, and leaves the table as it was" with scenarios {
  with_canals(() => {
    expect run_command("{ease} 400") == printed(
      canals_table + [
        "Take canal: 60s of the 600s allowed.",
        "For a dose of 1001 instead of 1159, keep to 10 km/h on: Singel",
      ]
    )
    expect run_command("{ease} {each(501, 100_000)}")
      == printed(canals_table + ["Take canal: 44s of the 600s allowed."])
    expect run_command("route log --routes routes --within 10m --csv --ease 400")
      == printed([routes_heading, "canal,44,200,0,1159,recommended", "quay,32,160,0,1480,on time"])
  })
}

test "--ease changes nothing with --csv, or if every route is late" with scenarios {
  with_canals(() => {
    command = "route log --routes routes --within {each("50s --csv", "30s")}"
    expect run_command("{command} --ease 400") == run_command(command)
  })
}

test "easing doesn't change which route is chosen" with scenarios {
  with_canals(() => {
    write_routes(["brick,Spui,100,20", "cobbles,Singel,100,20"])
    expect run_command("{ease} 500") == printed([
      "route    seconds  meters  unmeasured_m  dose  verdict",
      "brick         20     100             0  1156  recommended",
      "cobbles       20     100             0  1158  on time",
      "",
      "Take brick: 20s of the 600s allowed.",
    ])
  })
}

test "no leg is eased if that would make the route late, even by a microsecond" with scenarios {
  with_canals(() => {
    command = "route log --routes routes --ease 400 --within"
    expect run_command("{command} 1m") == printed(
      canals_table + [
        "Take canal: 60s of the 60s allowed.",
        "For a dose of 1001 instead of 1159, keep to 10 km/h on: Singel",
      ]
    )

    limit = each("44s", "59.999s", "59.999999s")
    expect run_command("{command} {limit}") == CommandResult {
      ..printed(canals_table + ["Take canal: 44s of the {limit} allowed."]),
      stderr: "bumpmap: no leg is eased, since the route would then take 60s of the {limit} allowed\n",
    }
  })
}

test "no street is eased if there's only time to ease some of them" with scenarios {
  with_tool(() => {
    write_log("log", [
      shaken("tulp,25,Brick,18,1", 300, 20),
      shaken("tulp,25,Singel,18,1", 200, 20),
    ])
    write_routes(["canal,Brick,100,20", "canal,Singel,100,20"])
    expect run_command("route log --routes routes --within 1m --ease 150") == CommandResult {
      ..printed([
        "route  seconds  meters  unmeasured_m  dose  verdict",
        "canal       40     200             0   664  recommended",
        "",
        "Take canal: 40s of the 60s allowed.",
      ]),
      stderr: "bumpmap: no leg is eased, since the route would then take 72s of the 60s allowed\n",
    }
  })
}

test "each eased street is named once, in the order of their first eased legs" with scenarios {
  with_canals(() => {
    write_routes([
      "round,Singel,0,15",
      "round,Kade,50,10",
      "round,Kade,0,30",
      "round,Kade,50,9",
      "round,Spui,100,20",
      "round,Singel,100,18",
      "round,Dam,100,24",
      "round,Kade,25,5",
    ])
    expect run_command("{ease} 500") == printed([
      "route  seconds  meters  unmeasured_m  dose  verdict",
      "round      131     425             0  1716  recommended",
      "",
      "Take round: 170s of the 600s allowed.",
      "For a dose of 1523 instead of 1716, keep to 10 km/h on: Kade; Singel",
    ])

    write_routes(["a,Singel,10,9", "a,Kade,10,2", "a,Singel,10,2"])
    expect run_command("{ease} 500").stdout.ends_with(" on: Kade; Singel\n")
  })
}

test "a rough street that's already ridden slowly isn't named" with scenarios {
  with_canals(() => {
    write_routes([
      "canal,Kade,100,36",
      "canal,Singel,50,25",
      "canal,Singel,12.34,2",
      "canal,Spui,10.01,2.5",
      "canal,Dam,100,20",
    ])
    expect run_command("{ease} 400") == printed([
      "route  seconds  meters  unmeasured_m  dose  verdict",
      "canal     85.5     272             0  1300  recommended",
      "",
      "Take canal: 89.046s of the 600s allowed.",
      "For a dose of 1277 instead of 1300, keep to 10 km/h on: Singel; Spui",
    ])
  })
}

test "unmeasured streets are eased by their assumed score, ahead of the other lines"
    with scenarios {
  with_tool(() => {
    streets: List<(Str, Int)> = [
      ("Dam", 100),
      ("Singel", 500),
      ("Dam", 100),
      ("Spui", 499),
      ("Dam", 100),
      ("Kade", 600),
      ("Dam", 900),
    ]

    write_log("log", tour("tulp", streets, meters: 100))
    write_routes([
      "north,Dam,100,20",
      "north,Steeg,50,10",
      "north,Singel,100,20",
      "north,Kade,100,20",
      "north,Singel,200,40",
    ])
    expect run_command("{ease} 1000") == printed([
      "route  seconds  meters  unmeasured_m  dose  verdict",
      "north      110     550           250  2967  recommended",
      "",
      "Take north: 166s of the 600s allowed.",
      "For a dose of 2586 instead of 2967, keep to 10 km/h on: Steeg; Singel",
      "Not fully measured, so assumed to score 1000: Steeg; Singel",
      "Odd passes were set aside on: Dam",
    ])

    // Dam scores 100, or 636 with its odd pass.
    expect run_command("{ease} {each("636", "637 --keep-odd")}").stdout
      .contains("on: Steeg; Singel\n")
    expect run_command("{ease} 636 --keep-odd").stdout.contains("on: Dam; Steeg; Singel\n")
  })
}

test "an eased street's name can't add a line, or act on the terminal" with scenarios {
  with_canals(() => {
    write_routes(["a,\"St\u{1b}ee\rg\",50,10"])
    output = run_command("{ease} 1").stdout
    expect output.contains("km/h on: St") and output.lines().size == 6
    expect not output.contains("\u{1b}")
  })
}

test "--ease takes a whole number from 1 to 100,000, and only on route" with scenarios {
  with_canals(() => {
    answer = run_command(
      each(
        "{ease} 0",
        "{ease} 100001",
        "{ease} -1",
        "{ease} 400.5",
        "{ease} rough",
        ease,
        "passes log --ease 400",
        "bikes log --ease 400",
        "streets log --ease 400",
        "odd log --ease 400",
      )
    )
    expect answer.exit_code == 2 and answer.stdout == "" and answer.stderr.contains("--ease")
  })
}

test "the advice is what the eased times get in the file, and is never late" (seed: u32)
    with scenarios {
  var rng = random.new(seed)
  legs = List.filled_by(rng.between(1, 7), _ => {
    cm = if rng.below(5) == 0 { 0 } else { rng.below([9, 9000, 20_000][rng.below(3)]) }
    near_eased = 36 * cm / 10 + rng.between(-1, 2)
    ms = max(1, if rng.below(3) == 0 { near_eased } else { cm * rng.between(4, 45) / 10 + 1 })
    PlainLeg { segment: ["Dam", "Singel", "Spui", "Kade", "Steeg"][rng.below(5)], cm, ms }
  })

  score = [1, 101, 499, 500, 501, 1000, 1001][rng.below(7)]
  eased = plainly_eased(legs, score)
  var names = List<Text>()
  for i, leg in eased {
    if leg != legs[i] { names.push_unique(leg.segment) }
  }

  (planned_ms, eased_ms) = (legs.sum(leg => leg.ms), eased.sum(leg => leg.ms))
  with_canals(() => {
    command = "route log --routes routes --within {eased_ms}ms"
    write_legs(eased)
    (dose, take_line) = (cells_of(command)[0][4], run_command(command).stdout.lines()[3])

    write_legs(legs)
    planned_dose = cells_of(command)[0][4]
    expect (dose.to_int() else panic("it's a number"))
      <= (planned_dose.to_int() else panic("it's a number"))

    var lines = run_command(command).stdout.lines().map(line => copy line)
    lines[3] = take_line
    if eased_ms > planned_ms {
      lines.insert(
        4,
        "For a dose of {dose} instead of {planned_dose}, keep to 10 km/h on: {names.join("; ")}",
      )

      tight = "route log --routes routes --within {rng.between(planned_ms, eased_ms - 1)}ms"
      late = run_command("{tight} --ease {score}")
      expect late.stdout == run_command(tight).stdout and late.exit_code == 0
    }

    expect run_command("{command} --ease {score}") == printed(lines.map(line => line[..]))
  })
}
