// How streets are scored at any speed, and what `streets` lists.
import server/scenarios { run_command }
import ../main { printed, streets_heading, with_tool, write_log, write_routes }
import ../rides { ride, shaken }

test "streets lists the roughest first, and gives no score to the unmeasured" with scenarios {
  with_tool(() => {
    write_log("log", [
      ride("a", "Dead", 0),
      ride("a", "Spui", 90),
      ride("a", "Rokin", 700),
      ride("a", "Dam", 90),
    ])
    expect run_command("streets log") == printed([
      "segment    score      rms  passes  longest_m  note",
      "Rokin        700      700       1          8",
      "Dam           90       90       1          8",
      "Spui          90       90       1          8",
      "Dead     unknown  unknown       0          0  flat readings",
    ])
  })
}

test "half a mg is rounded up at any speed, and half a flat pass measures nothing" with scenarios {
  with_tool(() => {
    write_log("log", [
      shaken("tulp,25,Spui,9.6,1", 102, 12),
      shaken("tulp,25,Rokin,21.6,2", 153, 12),
      shaken("tulp,25,Kade,38.4,4", 204, 12),
      shaken("tulp,25,Dam,60,5", 255, 12),
      shaken("tulp,25,Amstel,18,8", 300, 32),
      shaken("tulp,25,Amstel,18,8", 0, 32),
    ])
    expect run_command("streets log") == printed([
      "segment    score      rms  passes  longest_m  note",
      "Dam          128      128       1         40",
      "Kade         128      128       1         32",
      "Rokin        128      128       1         36",
      "Spui         128      128       1         32",
      "Amstel   unknown  unknown       0          0  flat readings",
    ])
  })
}

test "30 m of asphalt and 10 m of cobbles score the same at any speeds and rates" with scenarios {
  with_tool(() => {
    write_log("log", [
      shaken("tulp,25,Steady,18,1", 100, 6),
      shaken("tulp,25,Steady,18,1", 750, 2),
      shaken("tulp,25,Slow,4.5,1", 50, 24),
      shaken("tulp,25,Slow,4.5,1", 375, 8),
      shaken("tulp,25,Braking,18,1", 100, 6),
      shaken("tulp,25,Braking,4.5,1", 375, 8),
      shaken("tulp,25,Sprint,4.5,1", 50, 24),
      shaken("tulp,25,Sprint,18,1", 750, 2),
      shaken("tulp,25,Rates,18,4", 100, 24),
      shaken("tulp,25,Rates,18,1", 750, 2),
    ])
    expect run_command("streets log --csv") == printed([
      streets_heading,
      "Braking,484,351,1,40,",
      "Rates,484,351,1,40,",
      "Slow,484,351,1,40,",
      "Sprint,484,351,1,40,",
      "Steady,484,351,1,40,",
    ])
  })
}

test "braking for cobbles doesn't hide them" with scenarios {
  with_tool(() => {
    write_log("log", [
      shaken("tulp,25,Kade,18,1", 100, 6),
      shaken("tulp,25,Kade,18,1", 600, 2),
      shaken("tulp,25,Dam,18,1", 100, 6),
      shaken("tulp,25,Dam,4.5,1", 375, 8),
    ])
    write_routes(["kade,Kade,40,8", "dam,Dam,40,8"])
    expect run_command("route log --routes routes --within 1m") == printed([
      "route  seconds  meters  unmeasured_m  dose  verdict",
      "kade         8      40             0   715  recommended",
      "dam          8      40             0   892  on time",
      "",
      "Take kade: 8s of the 60s allowed.",
    ])
  })
}
