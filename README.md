# Cargo Bike Bump Map

`bumpmap` finds the streets that ruin cakes. It turns cargo box vibration logs into a roughness score for each street segment, allowing for speed, bike and load. Then it picks the gentlest of a dispatcher's routes that arrives on time.

    stet build -o tmp/bumpmap
    cd examples
    ../tmp/bumpmap route tulp.csv molen.csv --routes routes.csv --within 1m

That prints, for some made-up rides:

    route            seconds  meters  unmeasured_m  dose  verdict
    canals                36     150             0  1239  on time
    main roads            49     210             0   613  recommended
    over the bridge      119     125             0   330  late
    alley                 22      90            90  2146  on time

    Take main roads: 49s of the 60s allowed.

`--ease SCORE` tells the courier where to slow down, on streets that score that much or more. With `--ease 250`, the table is the same, and the advice is:

    Take main roads: 59.6s of the 60s allowed.
    For a dose of 558 instead of 613, keep to 10 km/h on: Westerstraat

SCORE is a whole number from 1 to 100,000. If easing would make the route late, as `--ease 100` would here, no leg is eased, and a line on standard error gives the time that it would need. With `--csv`, the option changes nothing.

Three more commands show the steps on the way:

    ../tmp/bumpmap passes molen.csv --jolt 800   # each pass's vibration, jolts and sharpest jolt
    ../tmp/bumpmap bikes tulp.csv molen.csv      # how hard each bike shakes
    ../tmp/bumpmap streets tulp.csv molen.csv    # each segment's score, roughest first

One kerb or loose lid would outweigh every other pass on its street, so such **odd** passes are set aside. `odd` lists them, each with the line and the reading of its sharpest jolt:

    ../tmp/bumpmap odd tulp.csv molen.csv kerb.csv

    start       segment      bike  load_kg  meters  score  usual  peak_mg  peak_line  peak_reading
    kerb.csv:8  Rozengracht  tulp    20-40    61.9   1088    156     3339          9            42

With those logs, `streets` scores Rozengracht 143 and notes "1 odd pass", and the advice ends with `Odd passes were set aside on: Rozengracht`. `--keep-odd` makes `bikes`, `streets` and `route` count the odd passes too, and Rozengracht then scores 768.

`--csv` prints just the table, as CSV, and a log named `-` is standard input. The exit code is 1 if no route is on time, 2 for bad input or options, and 3 if the output couldn't be written.

## The files
A **log** is CSV with exactly this header. Each row is a burst of vertical accelerations, such as one for each GPS fix. They're whole thousandths of g (mg), from -32768 to 32767, with or without gravity.

    bike,load_kg,segment,speed_kmh,rate_hz,readings_mg
    tulp,25,Rozengracht,14.6,400,1012 968 1230 -80 997

A file of **routes** has a row for each leg, with the segment named as in the logs. A leg of 0 meters is a wait, and one that's faster than 100 km/h is refused. Legs that a route rides one after another on the same segment, with or without waits between them, are one **visit** to it.

    route,segment,meters,seconds
    over the bridge,Rozengracht,60,14.5
    over the bridge,Rozenbrug,0,90

## How it scores
1. Rows below 3 km/h are **parked**, and are dropped. A **pass** is a series of one bike's other rows on one segment, in one 20 kg band of load. A stop doesn't end a pass, but cuts it into **runs**. Runs under 5 m are left out, since GPS wanders while a bike is being loaded. If a pass has no others, `passes` lists it whole.
2. Each reading's **swing** is its distance from the pass's average. Vector code finds the mean squared swing, the total of the fourth powers and the largest swing, and counts **jolts**: unbroken series of swings of 1,000 mg or more.
3. Each swing is scaled to 15 km/h by its own row's speed, taking its square to be proportional to speed. It counts in its pass by the length of street that it covers: its row's meters, divided by that row's number of readings.
4. Each bike gets a **gain** for each band of load, by a least-squares fit to the streets that it shares with others. A **brief** pass, which is under half as long as the longest on its segment, takes no part in that and links no bikes. The gains' geometric mean is 1, so compare scores only within one set of logs.
5. A segment's **score** is the fourth root of its mean fourth power, in mg, with the gains divided out. Hard knocks count for more in it than in the `rms` beside it.
6. A pass's **own score** is what its street would score from it alone. If a street has four or more passes that count and aren't brief, its **usual** score is their highest, after skipping the roughest quarter (rounded down). Any pass that counts there, brief or not, is **odd** if it scores over twice that. Steps 4 and 5 are then done again without the odd passes. Passes are judged just once, and which are brief doesn't change.
7. A route's **dose** adds up those fourth powers over each leg's time, at that leg's speed, and takes the fourth root. Lower is gentler.
8. With `--ease`, a street is **rough** if any of the recommended route's visits to it is charged SCORE or more, by its own score or as unmeasured. Each of the route's legs there is **eased** to 10 km/h: it takes 0.36 s a meter, to the nearest millisecond, unless it's already as slow.

A pass doesn't count if it has no run of 5 m, if any 5 m stretch of it is flat (an rms under 5 mg, as from a dead sensor), if it's odd, or if no chain of shared streets links its bike to the main group. A visit's legs are all **unmeasured** unless one pass that counts covers three quarters of their total length. They're then charged as the roughest measured street, or as bad cobbles (1,000 mg) if that's worse. The speed law and the 1,000 mg haven't been checked against real rides.

## Limits
- GPS that wanders for 5 m during a stop, or straight into a real ride, still counts as riding.
- Logs have no positions. So a pass that turns back can seem to cover a street, and a route that goes there and back along one can be called unmeasured.
- A log that's cut inside its last reading can skew that pass.
- No cell in a log or a file of routes may hold a line break, in any column. So a lone `"`, such as a ditto mark, is refused with its line.
- A real pothole that a quarter of a street's passes or fewer hit can be set aside too.
- A mishap can be missed if its street, or its bike, has few passes to compare.
- Any ridden leg on another segment parts a visit, however short it is.
- One long pass can make the others on its segment brief, whichever bike rode it.
- A pass of tens of thousands of rows may need a hair over three quarters of a visit to measure it, since adding up its rows' lengths rounds them.

## Speed
A month of 20 bikes at 400 Hz is 4.6 billion readings, in 20 GB of logs with 360,000 passes. With the logs in the file cache, on four cores of an AMD EPYC with AVX-512, `streets`, `route` and `passes` each take about 0.6 s, in about 30 MB. Two fifths of that time is the system copying the files. With only AVX2 they take 1.2 s, and on one core 2.2 s. `odd` takes about as long as `streets`, in about 45 MB. `slow/month.py FOLDER PROGRAM...` makes up such a month, and times and compares programs on it.

Memory grows by about 50 bytes for each pass, or 90 with `odd`, and the log that's being read takes a few hundred for each of its own. A pass's readings are held until it ends, and are then copied once if it has a run to leave out. Rows with quoted cells take about three times as long, and readings with tabs or plus signs over ten times.

## What's proved, and what's tested
Each rule is in bold, followed by the parts of it that are proved and those that are only tested. A proof covers every input on which the code returns. Indexes and sums that the compiler couldn't prove safe are checked at run time. src/log_format.stet says what a log's lines mean, and src/pass_rules.stet says which passes they make.

These are only tested, and several of the rules rely on them:
- **The arithmetic of gains and scores.** That includes which passes are brief, and which bikes are linked to the main group.
- **What's printed,** and that options such as `--jolt`, `--keep-odd` and `--ease` reach the proved code as they were given.
- **Reading a file of routes:** that each line is one leg or the first bad one is named, and that just the legs over 100 km/h are refused for their speed.
- **Reading a log in parts,** on several cores: that it's cut at the ends of lines, and that every part is put back in order. (Within one part of a file that doesn't change, each byte is proved to be read once.)
- **Checking a log's header, taking the quotes off cells,** and reading a load, speed or rate that isn't a plain decimal of up to eight characters.
- **That the processor's instructions do what the proofs suppose.** The built program is compared with a separate version in Python, with and without AVX-512. The AVX-512 code is only tried on a machine that has it.

**Jolts and peaks match a plain version.** Proved:
- The vector code gives exactly the plain versions' readings, averages, totals, jolt counts and first peaks.
- Each row gets the bike, load, segment, speed and rate that its own line gives.
- A log has one pass for each series of a bike's moving rows on one segment in one band of load, and no others. A pass's totals are those of the rows that it keeps, and its peak has the right line and reading.

**Parked vibration never counts.** Proved:
- A row below 3 km/h only says that its bike stopped there. Its readings, load and segment change no pass.
- A pass that has a run of 5 m or more is made from those runs alone. Any other pass is dropped before calibration and scoring, which can't read a log for themselves.

Only tested: that no reading in a parked row or a run under 5 m changes a printed gain or score.

**An unmeasured street is never smooth.** Proved:
- A street is only measured if it has a pass with a run of at least 5 m, in which no flat stretch was found.
- A visit is only measured if a single such pass is at least three quarters as long, allowing a trillionth and half a nanometer for rounding.
- In a dose, each leg of an unmeasured visit is charged at least 1,000 mg, and at least every measured street's score. Any other leg is charged its own street's score.

Only tested: that a street with a good pass does get measured, even by exactly three quarters, that splitting a leg at the same speed changes neither the dose nor the unmeasured meters, and that a higher score never makes a lower dose.

Finding a dead sensor is only tested too, where it's dead for at least 10 m and 64 readings, at a steady speed. Otherwise it can be missed, and its street then counts as measured.

**Only odd passes are set aside, and they measure nothing.** Proved:
- The passes that are set aside are exactly those whose own score is over twice their street's usual, using the gains from before any were set aside. Just those are kept for `odd` to list, once each and in order, with both scores.
- At most a quarter of a street's passes that aren't brief are set aside.
- A pass that's set aside scores higher than every pass that was judged and kept on its street.
- The final gains are fitted to the passes that are left. An odd pass's length still decides which passes are brief.

Only tested: that no reading of an odd pass changes a printed gain, score or dose, so long as the same passes are odd.

**A recommended route fits the limit.** Proved:
- The advised route's legs, with its waits and any eased times, add up to no more than `--within`.
- If any route is on time, one is chosen, and none that's on time has a lower dose. Doses are compared as whole numbers, before any easing.

Only tested: which route wins a tie, and that the advice is for the route that was chosen.

**Easing slows just the rough streets, and never makes a dose higher.** Proved:
- An eased route has the same segments and meters, in the same order.
- Each leg on a rough street takes the longer of its own time and 0.36 s a meter, rounded to a millisecond. Every other leg keeps its time.
- No leg adds more to a dose once it's eased, at any score up to a billion.

Only tested: that the whole route's dose is then no higher, that the printed time and dose are what the eased times get in a file of routes, that half a millisecond is rounded up, that the route is eased whenever there's time, and which streets are named.

**There's never half an answer.** Proved:
- A bad row in a log is always refused, and a good one never is. The line number given is the first bad row's.
- No result is printed until all the logs have been accepted.

Only tested: which reason a refusal gives. A log or a file of routes that's been cut short is accepted, if what's left can be read.

**Speed and bike are allowed for.** Proved:
- The mean square and mean fourth power that a pass brings to gains and scores come from its rows' exact totals, each scaled by its own row's speed and counted by its length.

Only tested: that a pass whose swings follow the speed law then gets the same score at any speeds and rates. Gains and scores match a plain version's. Deleting or changing the brief passes changes no gain. Calibration finds the known gains and roughness of a made-up city to within 4%.
