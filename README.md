# Cargo Bike Bump Map

`bumpmap` finds the streets that ruin cakes. It turns cargo box vibration logs into a roughness score for each street segment, allowing for speed, bike and load. Then it picks the gentlest of a dispatcher's routes that arrives on time.

    stet build -o tmp/bumpmap
    cd examples
    ../tmp/bumpmap route tulp.csv molen.csv --routes routes.csv --within 1m

That prints, for some made-up rides:

    route            seconds  meters  unmeasured_m  dose  verdict
    canals                36     150             0  1240  on time
    main roads            49     210             0   611  recommended
    over the bridge      119     125             0   330  late
    alley                 22      90            90  2146  on time

    Take main roads: 49s of the 60s allowed.

`--ease SCORE` tells the courier where to slow down, on streets that score that much or more. With `--ease 250`, the table is the same, and the advice is:

    Take main roads: 59.6s of the 60s allowed.
    For a dose of 556 instead of 611, keep to 10 km/h on: Westerstraat

SCORE is a whole number from 1 to 100,000. If easing would make the route late, as `--ease 100` would here, no leg is eased, and a line on standard error gives the time that it would need. With `--csv`, the option changes nothing.

Three more commands show the steps on the way:

    ../tmp/bumpmap passes molen.csv --jolt 800   # each pass's vibration, jolts and sharpest jolt
    ../tmp/bumpmap bikes tulp.csv molen.csv      # how hard each bike shakes
    ../tmp/bumpmap streets tulp.csv molen.csv    # each segment's score, roughest first

One kerb or loose lid would outweigh every other pass on its street, so such **odd** passes are set aside. `odd` lists them, each with the line and the reading of its sharpest jolt:

    ../tmp/bumpmap odd tulp.csv molen.csv kerb.csv

    start       segment      bike  load_kg  meters  score  usual  peak_mg  peak_line  peak_reading
    kerb.csv:8  Rozengracht  tulp    20-40    61.9   1078    156     3339          9            42

With those logs, `streets` scores Rozengracht 143 and notes "1 odd pass", and the advice ends with `Odd passes were set aside on: Rozengracht`. `--keep-odd` makes `bikes`, `streets` and `route` count the odd passes too, and Rozengracht then scores 762.

`--csv` prints just the table, as CSV, and a log named `-` is standard input. The exit code is 1 if no route is on time, 2 for bad input or options, and 3 if the output couldn't be written.

## The files
A **log** is CSV with exactly this header. Each row is a burst of vertical accelerations, such as one for each GPS fix. They're whole thousandths of g (mg), from -32768 to 32767, with or without gravity.

    bike,load_kg,segment,speed_kmh,rate_hz,readings_mg
    tulp,25,Rozengracht,14.6,400,1012 968 1230 -80 997

A file of **routes** has a row for each leg, with the segment named as in the logs. A leg of 0 meters is a wait, and one that's faster than 100 km/h is refused. Legs that a route rides one after another on the same segment, with or without waits between them, are one **visit** to it.

    route,segment,meters,seconds
    over the bridge,Rozengracht,60,14.5
    over the bridge,Rozenbrug,0,90

## How it scores
1. Rows below 3 km/h are **parked**, and are dropped. A **pass** is a series of one bike's other rows on one segment, in one 20 kg band of load. A stop doesn't end a pass, but cuts it into **runs**. Runs under 5 m are left out, since GPS wanders while a bike is being loaded. If a pass has no others, `passes` lists it whole.
2. Each reading's **swing** is its distance from the pass's average. Vector code finds the mean squared swing, the total of the fourth powers and the largest swing, and counts **jolts**: unbroken series of swings of 1,000 mg or more.
3. Passes are scaled to 15 km/h, taking the mean square to be proportional to speed.
4. Each bike gets a **gain** for each band of load, by a least-squares fit to the streets that it shares with others. A **brief** pass, which is under half as long as the longest on its segment, takes no part in that and links no bikes. The gains' geometric mean is 1, so compare scores only within one set of logs.
5. A segment's **score** is the fourth root of its mean fourth power, in mg, with the gains divided out. Hard knocks count for more in it than in the `rms` beside it.
6. A pass's **own score** is what its street would score from it alone. If a street has four or more passes that count and aren't brief, its **usual** score is their highest, after skipping the roughest quarter (rounded down). Any pass that counts there, brief or not, is **odd** if it scores over twice that. Steps 4 and 5 are then done again without the odd passes. Passes are judged just once, and which are brief doesn't change.
7. A route's **dose** adds up those fourth powers over each leg's time, at that leg's speed, and takes the fourth root. Lower is gentler.
8. With `--ease`, a street is **rough** if any of the recommended route's visits to it is charged SCORE or more, by its own score or as unmeasured. Each of the route's legs there is **eased** to 10 km/h: it takes 0.36 s a meter, to the nearest millisecond, unless it's already as slow.

A pass doesn't count if it has no run of 5 m, if any 5 m stretch of it is flat (an rms under 5 mg, as from a dead sensor), if it's odd, or if no chain of shared streets links its bike to the main group. A visit's legs are all **unmeasured** unless one pass that counts covers three quarters of their total length. They're then charged as the roughest measured street, or as bad cobbles (1,000 mg) if that's worse. The speed law and the 1,000 mg haven't been checked against real rides.

## Limits
- GPS that wanders for 5 m during a stop, or straight into a real ride, still counts as riding.
- Logs have no positions. So a pass that turns back can seem to cover a street, and a route that goes there and back along one can be called unmeasured.
- A log that's cut inside its last reading, or that changes its rate within a pass, can skew that pass.
- A real pothole that a quarter of a street's passes or fewer hit can be set aside too.
- A mishap can be missed if its street, or its bike, has few passes to compare.
- Any ridden leg on another segment parts a visit, however short it is.
- One long pass can make the others on its segment brief, whichever bike rode it.

## Speed
A month of 20 bikes at 400 Hz is 4.6 billion readings, in 20 GB of logs with 360,000 passes. With the logs in the file cache, on four cores of an AMD EPYC with AVX-512, `streets`, `route` and `passes` each take about 0.6 s, in about 30 MB. Two fifths of that time is the system copying the files. With only AVX2 they take 1.2 s, and on one core 2.2 s. `odd` takes about as long as `streets`, in about 45 MB. `slow/month.py FOLDER PROGRAM...` makes up such a month, and times and compares programs on it.

Memory grows by about 50 bytes for each pass, or 90 with `odd`, and the log that's being read takes a few hundred for each of its own. A pass's readings are held until it ends, and are then copied once if it has a run to leave out. Rows with quoted cells take about three times as long, and readings with tabs or plus signs over ten times.

## What's proved, and what's tested
Each proof covers every input on which the code returns. src/log_format.stet says what a log's lines mean, and src/pass_rules.stet says which passes they make.

**Jolts and peaks match a plain version.** Proved:
- The vector code gives exactly the plain versions' readings, averages, totals, jolt counts and first peaks. That includes the rows that are scanned many at a time.
- Each row's labels are read as the format says, by the fast path and the slow one alike, and are never left over from an earlier row.
- A log has one pass for each series of a bike's moving rows on one segment in one band of load, and no others, wherever its lines are cut into parts. A pass's totals are those of the rows that it keeps, and its peak has the right line and reading.

Only tested:
- A log is cut at the ends of lines, and all its parts reach the join in order, with the `--jolt` that was given. Whole logs are compared with a plain reader's, on several cores and with parts of many sizes. (Reading each byte of one part of a file once is proved, if the file doesn't change.)
- Taking the quotes off cells, and reading a load, speed or rate that isn't a plain decimal of up to eight characters. The proofs take those answers as given. A plain one is proved to be read as its digits over a power of ten, and is tested against the library.
- The table of passes is exactly a plain one.
- The processor's real instructions do what the proofs suppose. The built program is compared with a separate version in Python, as built for this machine and again without AVX-512. So the AVX-512 code is only tried on a machine that has it.

**Parked vibration never counts.** Proved:
- All that a log's passes take from a row below 3 km/h is that its bike stopped there. Swapping it for any other parked row of that bike changes nothing that they're made from.
- A pass that has a run of 5 m or more is made from those runs alone, and any other pass is dropped before calibration and scoring.
- Calibration and scoring can't read a log for themselves.

Only tested: no reading in a parked row or a run under 5 m changes a gain or a score that's printed.

**An unmeasured street is never smooth.** Proved:
- A street is only measured if it has a pass with a run of at least 5 m and no flat stretch. It only covers a visit if a single such pass is at least three quarters of the legs' total length.
- A route's dose charges each leg of a visit that isn't covered at least 1,000 mg, and at least every measured street's score. It charges the others their own street's.

That compares lengths alone, since logs have no positions. A run may be short by a trillionth, and a visit's total is rounded to a nanometer.

Only tested: that splitting a leg into parts at the same speed changes neither the dose nor the unmeasured meters, that a sensor that's dead for 10 m (and 64 readings) at a steady speed always makes a flat stretch, which bikes are linked to the main group, and that a higher score never makes a lower dose in floating point.

**Only odd passes are set aside, and they measure nothing.** Proved:
- The passes that are taken out are exactly those whose own score, with the first fit's gains, is over twice their street's usual. Just those are passed on to be listed, once each and in order, with both scores.
- At most a quarter of a street's passes that aren't brief are taken out. Any pass that is has a higher own score than every judged pass that's kept there.
- The final gains are fitted to what's left. An odd pass's length still decides which passes are brief.

Those proofs take the gains, and which passes are brief, as given.

Only tested: that no reading of an odd pass changes a printed gain, score or dose while the same passes are odd, the rows that `odd` prints, the notes in `streets`, the line in the advice, and `--keep-odd`.

**A recommended route fits the limit.** Proved:
- The legs of the route that's passed on to be printed, with its waits and any eased times, add up to no more than `--within`.
- If any route is on time, one is chosen, and none that's on time has a lower dose.

Only tested: reading the routes, refusing just the legs that are over 100 km/h, that the chosen route is the one passed on, and the printed words and table.

**Easing slows just the rough streets, and never makes a dose higher.** Proved:
- An eased route has the same segments and meters, in the same order. Each leg on a rough street takes the longer of its own time and 0.36 s a meter, to within 0.500001 ms. Every other leg keeps its time.
- An eased leg adds no more to a dose than it did, even with rounding, at any score up to a billion.

Only tested: that the whole route's dose is then no higher, that the time and dose that are printed are what the eased times get in a file of routes, that half a millisecond is rounded up, that the route is eased whenever there's time, and which streets are named.

**There's never half an answer.** Proved: among the lines that reach the join, a bad row is always refused, a good one never is, and the number given is the first bad line's. No result is printed until the logs have been accepted.

Only tested: checking the header, and which reason a refusal gives.

**Speed and bike are allowed for.** This is only tested. Gains and scores are exactly those of a version that keeps every pass. Deleting or changing the brief passes changes no gain. Calibration agrees with a plain solver, and finds the known gains and roughness of a made-up city to within 4%.

Indexes and sums that the compiler couldn't prove safe are checked at run time.
