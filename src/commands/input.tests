// How logs and files of routes are read, and how bad ones are refused.
import random
import server/scenarios { run_command, write_file }
import ../main { printed, refused, with_tool, with_town, with_two_streets, write_log, write_routes }
import ../rides { any_rows, header, line_named_in, shaken }

// Rewrites plain CSV with blank lines anywhere, and with any cell quoted, padded or both.
fn untidy(lines: [Text], edit rng: random.Rng) -> Text {
  var text = ""
  for line in lines {
    while rng.below(4) == 0 { text.add(any_padding(edit rng) + "\n") }
    cells = line.split(',').map(cell => {
      quote = if rng.below(6) == 0 { `"` } else { "" }
      "{any_padding(edit rng)}{quote}{cell}{quote}{any_padding(edit rng)}"
    })

    text.add(cells.join(",") + if rng.below(2) == 0 { "\n" } else { "\r\n" })
  }

  text + any_padding(edit rng)
}

fn any_padding(edit rng: random.Rng) -> Text { ["", "", " ", "  ", "\t"][rng.below(5)] }

test "a log may come from standard input, with a byte-order mark and CR LF" with scenarios {
  with_tool(() => {
    input = "\u{feff}{header}a,0,Dam,9,1,10 -10\n".replace("\n", "\r\n")
    expect run_command("passes - --csv", input: input).stdout.ends_with(",20000,0,10,0.0,2,1\n")
  })
}

test "blank lines before a log's header are skipped, and counted" with scenarios {
  with_tool(() => {
    write_file("log", "\n \r\n{header}a,0,Dam,9,1,10 -10\n")
    expect run_command("passes log --csv").stdout.ends_with(",20000,0,10,0.0,4,1\n")
    write_file("log", "\na,0,Dam,9,1,10 -10\n")
    expect run_command("passes log") == refused("log: line 2: expected the header {header.trim()}")
  })
}

test "a log may have spaces around quotes" with scenarios {
  with_tool(() => {
    write_log("log", [each(`a, 0, "Dam, noord", 9, 1, 10 -10`, `a, 0, Dam, 9, 1, "10 -10"`)])
    expect run_command("passes log --csv").stdout.ends_with(",20000,0,10,0.0,2,1\n")
  })
}

test "a bad log gives a message and no results" with scenarios {
  with_tool(() => {
    write_log("good", ["a,0,Dam,9,1,1"])
    write_log("bad", ["a,0,Dam,9,1,1", "", "a,0,Dam,fast,1,1"])
    write_file("empty", "")
    expect run_command("passes good bad")
      == refused("bad: line 4: speed_kmh must be a number from 0 to 100")
    expect run_command("passes empty")
      == refused("empty: line 1: expected the header {header.trim()}")
    expect run_command("passes good gone") == refused("gone: no such file or folder")
    expect run_command(each("passes", "passes good --jolt 0")).exit_code == 2
  })
}

test "a log is refused at its first bad row, even if that's parked" with scenarios {
  with_two_streets(() => {
    write_log("bad", [
      "molen,0,Dam,15,1,1100 900",
      "",
      "molen,0,Dam,0,1,1000 32768",
      "molen,0,,15,1,1100 900",
    ])
    expect run_command("passes log bad") == refused(
      "bad: line 4: readings_mg must be whole numbers from -32768 to 32767, with spaces between them"
    )
  })
}

test "a file of routes may have a line of spaces, or spaces around quotes" with scenarios {
  with_town(() => {
    write_routes(each(["direct,Brick,100,24", "  "], [`direct, "Brick", 100, 24`]))
    expect run_command("route log --routes routes --within 1m --csv").stdout
      .ends_with("\ndirect,24,100,0,664,recommended\n")
  })
}

test "a spreadsheet's file of routes is read, with its own order of columns and its blank rows"
    with scenarios {
  with_two_streets(() => {
    lines: List<Str> = [
      "\u{feff}seconds,note,meters,segment,route",
      `12,"cake, 12"" tall",50,Kade,canal`,
      ",,,,",
      `12,,50, "Brick" ,bumpy`,
      "  ",
      "48,,0,Brug,canal",
    ]

    write_file("routes", lines.join("\r\n"))
    expect run_command("route log --routes routes --within 1m") == printed([
      "route  seconds  meters  unmeasured_m  dose  verdict",
      "canal       60      50             0   186  recommended",
      "bumpy       12      50             0   558  on time",
      "",
      "Take canal: 60s of the 60s allowed.",
    ])
  })
}

test "route refuses a bad file of routes" with scenarios {
  with_town(() => {
    expect run_command("route log --routes gone --within 1m")
      == refused("gone: no such file or folder")
    write_routes([])
    expect run_command("route log --routes routes --within 1m")
      == refused("routes: there are no routes")
    write_routes(["a,Brick,100,24", "a,Brick,100,0"])
    expect run_command("route log --routes routes --within 1m")
      == refused("routes: seconds: must be above 0, and at most 1000000, on line 3")
  })
}

test "a route that can't be ridden is refused, and not called on time" with scenarios {
  with_tool(() => {
    write_log("log", [shaken("tulp,25,Singel,15,1", 100, 24)])
    write_routes(["canal,Singel,100,24", "canal,Haarlemmerdijk,1000,4"])
    expect run_command("route log --routes routes --within 1m")
      == refused("routes: the leg is faster than 100 km/h, on line 3")
  })
}

test "ditto marks in a file of routes are refused, in any column" with scenarios {
  with_tool(() => {
    write_log("log", [shaken("tulp,25,Kade,18,1", 100, 10), shaken("tulp,25,Brick,18,1", 300, 10)])
    lines = each(
      ["route,segment,meters,seconds", "kade,Kade,50,12", `",Brug,0,900`, `",Brick,50,12`],
      [
        "route,segment,meters,seconds,note",
        `kade,Kade,25,6,"cake, tall"`,
        `kade,Kade,25,6,"`,
        `kade,Brug,0,900,"`,
      ],
    )
    write_file("routes", lines.join("\n") + "\n")
    expect run_command("route log --routes routes --within 10m")
      == refused("routes: a cell can't hold a line break, on line 3 (its quote runs on to line 4)")
  })
}

test "a cell that runs on is refused with its own line and the next quote's" with scenarios {
  with_two_streets(() => {
    write_routes(["canal,Kade,50,12", `",Brug,0,900`, "", "bumpy,Brick,50,12", `",Brug,0,5`, ""])
    expect run_command("route log --routes routes --within 10m")
      == refused("routes: a cell can't hold a line break, on line 3 (its quote runs on to line 6)")
  })
}

test "a row of routes that isn't UTF-8 is refused with its line" with scenarios {
  with_town(() => {
    write_file("routes", concat([
      "route,segment,meters,seconds\na,Kade,40,8\na,Cura",
      [0xe7],
      "aostraat,40,8\n",
    ]))
    expect run_command("route log --routes routes --within 1m")
      == refused("routes: the data isn't valid UTF-8, on line 3")
  })
}

test "whatever is wrong with a file of routes, its first bad line is named" (seed: u32)
    with scenarios {
  var rng = random.new(seed)
  good = List<Str>.filled(rng.below(3), "")
    + ["route,segment,meters,seconds,note"]
    + List<Str>.filled_by(
      rng.below(8),
      _ => ["a,Curaçaostraat,40,8,", `b,Dam,0,8,"é, €"`, " "][rng.below(3)],
    )

  // Each of these spoils any line that it's put at the start of.
  faults: List<[u8]> = [
    [0xe7],
    [0x80],
    [0xff, 0xfe],
    [0xe2, 0x82],
    [0xed, 0xa0, 0x80],
    `"`,
    `x"`,
    "x\ry",
    "x,x",
  ]
  var lines = good.map(line => line.bytes.list())
  first = rng.below(lines.size)
  for i in first..lines.size {
    if i == first or rng.below(2) == 0 {
      lines[i] = concat([faults[rng.below(faults.size)], lines[i]])
    }
  }

  ending = ["\n", "\r\n"][rng.below(2)]
  with_town(() => {
    write_file("routes", lines.join(ending))
    answer = run_command("route log --routes routes --within 1m")
    expect answer.exit_code == 2 and answer.stdout == ""
    expect line_named_in(answer.stderr) == first + 1
  })
}

test "blank lines, spaces and quotes change no answer" (seed: u32) with scenarios {
  var rng = random.new(seed)
  log = [copy header.trim()] + any_rows(edit rng).first_items(12)
  legs = ["route,segment,meters,seconds"] + List.filled_by(1 + rng.below(5), _ => {
    "route {rng.below(3)},street {rng.below(4)},{rng.below(20)},{1 + rng.below(9)}.5"
  })

  (untidy_log, untidy_legs) = (untidy(log, edit rng), untidy(legs, edit rng))
  with_tool(() => {
    write_file("log", log.join("\n"))
    write_file("routes", legs.join("\n"))
    commands = ["bikes log", "streets log", "route log --routes routes --within 1m"]
    answers = commands.map(command => run_command(command))
    expect answers.all(answer => answer.exit_code == 0)

    write_file("log", untidy_log)
    write_file("routes", untidy_legs)
    for i, command in commands { expect run_command(command) == answers[i] }
  })
}
