// Which route is recommended, and which of its streets are unmeasured.
import random
import server/scenarios { CommandResult, run_command }
import ../main {
  ease, printed, routes_heading, with_tool, with_town, with_two_streets, write_log, write_routes,
}
import ../rides { shaken }

test "route recommends the gentlest that's on time" with scenarios {
  with_town(() => {
    expect run_command("route log --routes routes --within 1m30s") == printed([
      "route   seconds  meters  unmeasured_m  dose  verdict",
      "direct       24     100             0   664  on time",
      "canal      64.5     100             0   221  recommended",
      "alley        12      50            50  1861  on time",
      "",
      "Take canal: 64.5s of the 90s allowed.",
    ])

    expect run_command("route log --routes routes --within 1m --csv") == printed([
      "route,seconds,meters,unmeasured_m,dose,verdict",
      "direct,24,100,0,664,recommended",
      "canal,64.5,100,0,221,late",
      "alley,12,50,50,1861,on time",
    ])
  })
}

test "route recommends nothing when all are late" with scenarios {
  with_town(() => {
    output = run_command("route log --routes routes --within 11s")
    expect output.exit_code == 1
    expect output.stderr == "bumpmap: no route arrives within 11s. The quickest is alley, at 12s\n"
    expect output.stdout.count("late") == 3 and not output.stdout.contains("Take")
  })
}

test "a route that's a millisecond late is still listed, and the quickest is named" with scenarios {
  with_two_streets(() => {
    write_routes(["canal,Kade,50,12", "canal,Brug,0,40.5", "bumpy,Brick,50,12"])
    expect run_command("route log --routes routes --within 11999ms") == CommandResult {
      ..printed([
        "route  seconds  meters  unmeasured_m  dose  verdict",
        "canal     52.5      50             0   186  late",
        "bumpy       12      50             0   558  late",
      ]),
      exit_code: 1,
      stderr: "bumpmap: no route arrives within 11.999s. The quickest is bumpy, at 12s\n",
    }
  })
}

test "route names the unmeasured streets on the way" with scenarios {
  with_town(() => {
    expect run_command("route log --routes routes --within 12s").stdout.ends_with(
      "Take alley: 12s of the 12s allowed.\nNot fully measured, so assumed to score 1000: Steeg\n"
    )
  })
}

test "a route never has more unmeasured meters than meters" with scenarios {
  with_town(() => {
    write_routes(["a,Steeg,64.4,15", "a,Hof,0.2,1", "a,Stoep,0.4,1", "b,Steeg,10.2,3"])
    output = run_command("route log --routes routes --within 1m --csv").stdout
    expect output.contains(each("\na,17,65,65,", "\nb,3,10,10,"))
  })
}

test "the unmeasured meters are shown as a part of the meters" (seed: u32) with scenarios {
  var rng = random.new(seed)
  legs = List.filled_by(1 + rng.below(4), _ => {
    (if rng.below(3) == 0 { "Brick" } else { "Steeg" }, rng.below(10.pow(1 + rng.below(3))))
  })

  with_town(() => {
    write_routes(legs.map(((segment, tenths)) => "a,{segment},{tenths / 10}.{tenths % 10},4"))
    output = run_command("route log --routes routes --within 1m --csv").stdout
    [_, _, some(meters), some(unmeasured), ..] =
      output.lines()[1].split(',').map(n => n.to_int()) else panic("the table has the route")

    expect unmeasured <= meters

    // Brick's pass is 100 m, which covers a visit of up to 133.3 m.
    visits = legs
      .filter(leg => leg.1 > 0)
      .chunks_by(leg => leg.0)
      .map(visit => (visit[0].0, visit.sum(leg => leg.1)))
    expect (unmeasured > 0)
      == visits.any(((segment, tenths)) => segment == "Steeg" or tenths > 1333)
    if legs.all(leg => leg.0 == "Steeg") { expect unmeasured == meters }
  })
}

test "a visit that's just too long is unmeasured, and a little is shown as 1 m" with scenarios {
  with_two_streets(() => {
    write_routes([
      "third,Kade,66.6666666666667,16", "longer,Kade,66.667,16", "step,Kade,50,12",
      "step,Stoep,0.25,0.06",
    ])
    expect run_command("route log --routes routes --within 1m --csv") == printed([
      routes_heading,
      "third,16,67,0,200,recommended",
      "longer,16,67,67,2000,on time",
      "step,12.06,50,1,497,on time",
    ])
  })
}

test "a pass of exactly three quarters measures a leg, for --ease too" with scenarios {
  with_tool(() => {
    write_log(
      "log",
      [shaken("tulp,25,Kade,12,1", 100, 8) + " 1100", shaken("tulp,25,Brick,12,1", 300, 12)]
        + List.filled(27, shaken("tulp,25,Singel,10,2", 100, 2)),
    )
    write_routes([
      "asphalt,Kade,40,12", "brick,Brick,40,12", "canal,Singel,100,40", "longer,Singel,100.001,40",
    ])
    expect run_command("route log --routes routes --within 1m") == printed([
      "route    seconds  meters  unmeasured_m  dose  verdict",
      "asphalt       12      40             0   186  recommended",
      "brick         12      40             0   558  on time",
      "canal         40     100             0   238  on time",
      "longer        40     100           100  1948  on time",
      "",
      "Take asphalt: 12s of the 60s allowed.",
    ])

    write_routes(["a,Kade,40,12", "a,Singel,100,20"])
    expect run_command("{ease} 1000").stdout.ends_with("Take a: 32s of the 600s allowed.\n")
    write_routes(["a,Kade,40.001,12", "a,Singel,100.001,20"])
    expect run_command("{ease} 1000").stdout.contains("km/h on: Kade; Singel\n")
  })
}

test "splitting a leg doesn't hide an unmeasured street" with scenarios {
  with_tool(() => {
    write_log("log", [
      shaken("tulp,25,Singel,15,2.5", 100, 48),
      shaken("tulp,25,Rokin,15,1", 300, 48),
    ])
    write_routes([
      "canal,Singel,100,24", "canal,Torensluis,0,20", "brick,Rokin,200,48", "canal,Singel,100,24",
    ])
    expect run_command("route log --routes routes --within 2m --csv") == printed([
      routes_heading,
      "canal,68,200,200,2632,on time",
      "brick,48,200,0,790,recommended",
    ])
  })
}

test "legs are judged together until another segment is ridden, each at its own speed"
    with scenarios {
  with_tool(() => {
    write_log("log", [
      shaken("tulp,25,Singel,18,1", 120, 18),
      shaken("tulp,25,Rokin,18,1", 240, 10),
    ])
    write_routes([
      "just covered,Singel,80,16",
      "just covered,Singel,40,16",
      "just over,Singel,80,16",
      "just over,Singel,41,16",
      "loop,Singel,100,20",
      "loop,Rokin,50,10",
      "loop,Singel,100,20",
      "flat out,Rokin,25,0.9",
    ])
    expect run_command("route log --routes routes --within 1m --csv") == printed([
      routes_heading,
      "just covered,32,120,0,255,recommended",
      "just over,32,121,121,2322,on time",
      "loop,50,250,0,452,on time",
      "flat out,0.9,25,0,551,on time",
    ])
  })
}

test "splitting an unmeasured leg doesn't win a tie for a slower route" with scenarios {
  with_tool(() => {
    write_log("log", [shaken("tulp,25,Kade,18,1", 100, 8)])
    write_routes([
      "bridge,Steeg,10.1,3", "bridge,Brug,0,300", "bridge,Steeg,20.2,6", "longer,Steeg,30.301,9",
      "direct,Steeg,30.3,9",
    ])
    expect run_command("route log --routes routes --within 10m") == printed([
      "route   seconds  meters  unmeasured_m  dose  verdict",
      "bridge      309      30            30  1557  on time",
      "longer        9      30            30  1557  on time",
      "direct        9      30            30  1557  recommended",
      "",
      "Take direct: 9s of the 600s allowed.",
      "Not fully measured, so assumed to score 1000: Steeg",
    ])
  })
}
