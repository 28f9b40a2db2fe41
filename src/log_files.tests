import random
import system { FakeDisk, FakeStdin }
import ./plain_passes
import ./rides { any_rows, header }

with Fs, Disk, FileInfo, FileControl = FakeDisk.new(), Stdin = FakeStdin.new("")

fn any_sizes(edit rng: random.Rng) -> Options {
  Options {
    jolt_threshold: 300,
    part_size: 1 + rng.below(2000),
    last_part_size: 1 + rng.below(2000),
    piece_size: 1 + rng.below(2000),
    read_size: 1 + rng.below(700),
  }
}

fn any_body(edit rng: random.Rng) -> Text {
  ending = rng.choice(["\n", "\r\n", "\n\n"]) else panic("there's a choice")
  any_rows(edit rng).join(ending) + ending.repeat(rng.below(2))
}

fn passes_by_log(paths: [Path?], options: Options) -> List<List<Pass>> {
  fold(paths, options, List<List<Pass>>(), (edit all, log, passes) => {
    if log != all.size { panic("the logs come in order") }
    all.push(passes)
  })
}

test "logs give the plain version's passes, whatever the sizes of the parts" (seed: u32) {
  var rng = random.new(seed)
  bodies = List.filled_by(3, _ => any_body(edit rng))
  io.save("a", header + bodies[0])
  Stdin.input = (header + bodies[1]).into_bytes()
  io.save("b", header + bodies[2])
  expect passes_by_log(["a", none, "b", "a"], any_sizes(edit rng))
    == [0, 1, 2, 0].map(log => plain_passes.passes_in(bodies[log], 300))
}

test "the first bad line is reported, even if a later log is missing" (seed: u32) {
  var rng = random.new(seed)
  good = any_body(edit rng) + "\n"
  io.save("good", header + good)
  io.save("bad", "{header}{good}a,0,Dam,9,1,x\n{good},0,Dam,9,1,1")
  found = passes_by_log(["good", "bad", "gone"], any_sizes(edit rng)) catch BadLog(bad) {
    expect bad
      == BadLog { log: 1, bad_line: BadLine { line: 2 + good.count("\n"), problem: :bad_reading } }
    return
  }

  panic("{found.size} logs were accepted")
}

test "a log that's replaced or removed while it's being read is still read to its end" {
  is_removed = each(false, true)
  options = Options { jolt_threshold: 300 }
  io.save("log", header + "a,0,Dam,9,1,1\n".repeat(3))
  var log = OpenLog("log", options), lines = 0
  while log.next(1) is some(job) {
    lines += job.run(options)?.line_count else 0
    if is_removed { io.remove("log") } else { io.save("log", header) }
  }

  expect lines == 3
}

test "a log that shrinks while it's being read is refused" {
  options = Options { jolt_threshold: 300 }
  io.save("log", header + "a,0,Dam,9,1,1\n".repeat(3))
  var log = OpenLog("log", options)
  job = log.next(options.part_size) else panic("the log has rows")
  io.open_to_write("log").resize(header.size + 14)
  expect job.run(options) fails io.Error { reason: :busy, .. }
}
