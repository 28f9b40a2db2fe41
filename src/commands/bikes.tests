// How bikes are calibrated, and what `bikes` lists.
import server/scenarios { run_command }
import ../main { printed, refused, streets_heading, with_tool, write_log }
import ../rides { ride, shaken, wild_chain }

test "bikes compares setups across logs" with scenarios {
  with_tool(() => {
    write_log("one", [ride("stiff", "Dam", 400), ride("loner", "Spui", 50)])
    write_log("two", [
      ride("soft", "Dam", 100, load_kg: 30),
      ride("soft", "Rokin", 70, load_kg: 30),
    ])
    expect run_command("bikes one two") == printed([
      "bike   load_kg     gain  passes",
      "loner     0-20  unknown       0",
      "soft     20-40     0.50       2",
      "stiff     0-20     2.00       1",
    ])
  })
}

test "bikes has a row for each band of load, and no name that a spreadsheet would run"
    with scenarios {
  with_tool(() => {
    write_log("log", [
      shaken("=tulp,19.9,Dam,15,1", 400, 12),
      shaken("=tulp,20,Dam,15,1", 100, 12),
      shaken("molen,0,Spui,15,1", 100, 12),
    ])
    expect run_command("bikes log --csv") == printed([
      "bike,load_kg,gain,passes",
      `"'=tulp","0-20","2.00","1"`,
      `"'=tulp","20-40","0.50","1"`,
      "molen,0-20,unknown,0",
    ])
  })
}

test "one bump doesn't calibrate a bike" with scenarios {
  with_tool(() => {
    write_log("log", [
      shaken("tulp,25,Singel,15,1", 150, 24),
      shaken("tulp,25,Dam,15,1", 100, 22) + " 1900 100",
      "molen,25,Dam,14.4,1,1900 100",
      shaken("molen,25,Begijnhof,15,1", 400, 24),
    ])
    expect run_command("streets log --csv") == printed([
      streets_heading,
      "Dam,484,277,1,100,",
      "Singel,150,150,1,100,",
      "Begijnhof,unknown,unknown,0,0,bike not calibrated",
    ])
  })
}

test "half of the longest sound pass calibrates a bike, and less still counts in a score"
    with scenarios {
  with_tool(() => {
    write_log("log", [
      shaken("tulp,25,Dam,15,1", 100, 24),
      shaken("molen,25,Dam,15,1", 400, 12),
      shaken("molen,25,Spui,15,1", 200, 24),
      shaken("molen,25,Dam,15,1", 1200, 6),
      shaken("tulp,25,Spui,15,1", 0, 60),
    ])
    expect run_command("streets log --csv")
      == printed([streets_heading, "Dam,376,293,3,100,", "Spui,100,100,1,100,"])
  })
}

test "a change of speed and rate within a pass doesn't skew a gain" with scenarios {
  with_tool(() => {
    write_log("log", [
      shaken("tulp,25,Dam,18,1", 100, 6),
      shaken("tulp,25,Dam,18,1", 750, 2),
      shaken("molen,25,Dam,18,4", 400, 24),
      shaken("molen,25,Dam,4.5,1", 1500, 8),
    ])
    expect run_command("bikes log --csv")
      == printed(["bike,load_kg,gain,passes", "molen,20-40,2.00,1", "tulp,20-40,0.50,1"])
  })
}

test "logs with a wild gain give a message and no results" with scenarios {
  with_tool(() => {
    write_log("log", wild_chain())
    expect run_command(each("bikes log", "streets log", "odd log"))
      == refused("0 with 0-20 kg is over a million times off from the other bikes")
  })
}
