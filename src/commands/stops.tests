// That nothing that's recorded while a bike is parked changes a gain or a score.
import random
import server/scenarios { run_command }
import ../main { gains_and_scores, printed, streets_heading, with_tool, write_log }
import ../rides { shaken }

// Few names, so that the generated rows meet on the same streets.
type Few = Int where 0 <= it <= 2
data Step { is_parked: Bool, bike: Few, load: Few, street: Few, speed: Few, readings: [i16; 7] }

fn Step.row(self) -> Text {
  kmh = if @is_parked { ["0", "1.5", "2.99"][@speed] } else { ["3", "14.2", "25"][@speed] }
  readings = @readings.map(reading => "{reading}").join(" ")
  "bike {@bike},{15 * @load},street {@street},{kmh},1,{readings}"
}

// Returns the rows of a stop, in which GPS wanders for under 5 m at a time. Those rows have the
// `labels` of a bike, a load and a segment. The parked ones have any load and segment.
fn any_stop(bike: Str, labels: Str, swing: Int, edit rng: random.Rng) -> List<Text> {
  var rows = List<Text>()
  loop {
    rows.push(shaken("{bike},{rng.below(60)},street {rng.below(4)},{rng.below(3)}.9,1", swing, 2))
    if rng.below(3) == 0 { return rows }

    // Each row is a quarter of a second, and at most 1.25 m.
    for _ in 0..rng.between(1, 3) {
      rows.push(shaken("{labels},{rng.between(3, 18)},8", swing, 2))
    }
  }
}

test "loading doesn't count as riding because GPS wandered for a second" with scenarios {
  with_tool(() => {
    write_log("log", [
      shaken("tulp,25,Singel,15,4", 100, 48),
      shaken("tulp,25,Singel,0,4", 10, 4),
      shaken("tulp,25,Singel,3.1,4", 1500, 4),
      shaken("tulp,25,Singel,0.4,4", 10, 4),
      shaken("tulp,25,Singel,15,4", 100, 48),
    ])
    expect run_command("streets log --csv") == printed([streets_heading, "Singel,100,100,1,100,"])
  })
}

test "a bike that only stood on a street doesn't measure it" with scenarios {
  with_tool(() => {
    wander = "tulp,25,Singel,7.2,2,1020 980\ntulp,25,Singel,0,2,1020 980"
    write_log("log", List<Text>.filled(4, wander) + [shaken("tulp,25,Dam,15,1", 200, 24)])
    expect run_command("streets log --csv") == printed([
      streets_heading,
      "Dam,200,200,1,100,",
      "Singel,unknown,unknown,0,0,pass under 5 m",
    ])
  })
}

// Each moving row is over 5 m, so no stop makes a short run.
test "deleting the parked rows changes no gain and no score" (steps: List<Step>) with scenarios {
  with_tool(() => {
    write_log("all", steps.map(step => step.row()))
    write_log("moving", steps.filter(step => not step.is_parked).map(step => step.row()))
    for command in ["bikes", "streets"] {
      output = run_command("{command} all")
      expect output.stdout.contains("passes") and output == run_command("{command} moving")
    }
  })
}

test "nothing that's recorded at a stop changes a gain or a score" (seed: u32) with scenarios {
  var rng = random.new(seed)
  var riding = List<Text>(), stopping = List<Text>(), calm = List<Text>(), rough = List<Text>()
  for _ in 0..rng.between(1, 8) {
    bike = "bike {rng.below(2)}"
    labels = "{bike},{rng.below(30)},street {rng.below(3)}"
    row = shaken("{labels},{rng.between(9, 25)},1", rng.between(20, 900), 2 * rng.between(1, 3))
    riding.push(row)

    // A stop within a pass, or at either end of it, might as well not be there.
    [before, after] = [0, 1].map(_ => any_stop(bike, labels, rng.below(9000), edit rng))
      else panic("that's two stops")
    stopping.append(before + [row] + after)

    // One that wanders onto another street can end the pass, but its readings still don't matter.
    (elsewhere, stop_seed) = ("{bike},{rng.below(30)},street {rng.below(4)}", rng.below(1000))
    var first = random.new(stop_seed), second = random.new(stop_seed)
    calm.append([row] + any_stop(bike, elsewhere, 20, edit first))
    rough.append([row] + any_stop(bike, elsewhere, 9000, edit second))
  }

  with_tool(() => {
    expect gains_and_scores(stopping) == gains_and_scores(riding)
    expect gains_and_scores(rough) == gains_and_scores(calm)
  })
}
