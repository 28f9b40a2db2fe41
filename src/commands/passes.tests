// What `passes` lists.
import server/scenarios { run_command }
import ../main { printed, with_tool, write_log }
import ../rides { header }

test "passes lists each pass's totals" with scenarios {
  with_tool(() => {
    write_log("log", ["a,25,Dam,18,2,1000 1000", "a,25,Dam,18,2,2000 0", "a,25,Spui,9,1,10 -10"])
    expect run_command("passes log --csv") == printed([
      "start,segment,bike,load_kg,kmh,meters,mean_square,fourth_total,jolts,peak_mg,peak_m,peak_line,peak_reading",
      "log:2,Dam,a,20-40,18.0,10.0,500000.0,2000000000000,1,1000,5.0,3,1",
      "log:4,Spui,a,20-40,9.0,5.0,100.0,20000,0,10,0.0,4,1",
    ])
    expect run_command("passes log --csv --jolt 10").stdout.ends_with(",20000,1,10,0.0,4,1\n")
  })
}

test "passes lines up the passes of interleaved bikes, with the jolts that were asked for"
    with scenarios {
  with_tool(() => {
    rows: List<Str> = [
      "tulp,25,Curaçao,18,2,1000 1600",
      "molen,0,Dam,9,1,-499 499",
      "tulp,25,Curaçao,18,2,1500 1000 400 500",
    ]

    expect run_command("passes - --jolt 500", input: header + rows.join("\n")) == printed([
      "start    segment  bike   load_kg   kmh  meters  mean_square  fourth_total  jolts  peak_mg  peak_m  peak_line  peak_reading",
      "stdin:2  Curaçao  tulp     20-40  18.0    15.0     203333.3  384200000000      2      600     2.5          2             2",
      "stdin:3  Dam      molen     0-20   9.0     5.0     249001.0  124002996002      0      499     0.0          3             1",
    ])
  })
}

test "a pass is listed without its short runs, or whole if it has no others" with scenarios {
  with_tool(() => {
    write_log("log", [
      "tulp,25,Dam,3.6,2,4000 -2000",
      "tulp,25,Dam,0,2,1000 1000",
      "molen,25,Spui,9,2,1200 800",
      "tulp,25,Dam,9,2,1100 900",
      "molen,25,Spui,0,2,1000 1000",
      "tulp,25,Dam,9,2,900 2100",
      "tulp,70,Rokin,2.9,2,1000 1000",
      "tulp,25,Dam,14.4,2,1000 9000",
      "molen,25,Spui,9,2,1200 800",
      "tulp,25,Dam,0,2,1000 1000",
      "molen,25,Spui,0,2,1000 1000",
      "tulp,25,Dam,18,2,2300 700 0 0",
      "molen,25,Spui,9,2,1200 800",
      "tulp,25,Dam,1,2,1000 1000",
      "tulp,25,Dam,3.6,2,-3000 1000",
    ])
    expect run_command("passes log --csv") == printed([
      "start,segment,bike,load_kg,kmh,meters,mean_square,fourth_total,jolts,peak_mg,peak_m,peak_line,peak_reading",
      "log:4,Spui,molen,20-40,9.0,7.5,40000.0,9600000000,0,200,0.0,4,1",
      "log:5,Dam,tulp,20-40,13.5,15.0,627500.0,6328600000000,2,1300,5.0,13,1",
    ])
  })
}
