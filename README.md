# Cargo Bike Bump Map

`bumpmap` finds the streets that ruin cakes. It turns cargo box vibration logs into a roughness score for each street segment, allowing for speed, bike and load. Then it picks the gentlest of a dispatcher's routes that arrives on time.

    stet build -o tmp/bumpmap
    cd examples
    ../tmp/bumpmap route tulp.csv molen.csv --routes routes.csv --within 1m

That prints, for some made-up rides:

    route            seconds  meters  unmeasured_m  dose  verdict
    canals                36     150             0  1240  on time
    main roads            49     210             0   611  recommended
    over the bridge      119     125             0   330  late
    alley                 22      90            90  2146  on time

    Take main roads: 49s of the 60s allowed.

Three more commands show the steps on the way:

    ../tmp/bumpmap passes molen.csv --jolt 800   # each pass's vibration, jolts and sharpest jolt
    ../tmp/bumpmap bikes tulp.csv molen.csv      # how hard each bike shakes
    ../tmp/bumpmap streets tulp.csv molen.csv    # each segment's score, roughest first

`--csv` prints just the table, as CSV, and a log named `-` is standard input. The exit code is 1 if no route is on time, 2 for bad input or options, and 3 if the output couldn't be written.

## The files
A **log** is CSV with exactly this header. Each row is a burst of vertical accelerations, such as one for each GPS fix. They're whole thousandths of g (mg), from -32768 to 32767, with or without gravity.

    bike,load_kg,segment,speed_kmh,rate_hz,readings_mg
    tulp,25,Rozengracht,14.6,400,1012 968 1230 -80 997

A file of **routes** has a row for each leg, with the segment named as in the logs. A leg of 0 meters is a wait.

    route,segment,meters,seconds
    over the bridge,Rozengracht,60,14.5
    over the bridge,Rozenbrug,0,90

## How it scores
1. Rows below 3 km/h are **parked**, and are dropped. A **pass** is a run of one bike's other rows on one segment, in one 20 kg band of load.
2. Each reading's **swing** is its distance from the pass's average. Vector code finds the mean squared swing, the total of the fourth powers and the largest swing, and counts **jolts**: unbroken runs of swings of 1,000 mg or more.
3. Passes are scaled to 15 km/h, taking the mean square to be proportional to speed.
4. Each bike gets a **gain** for each band of load, by a least-squares fit to the streets that it shares with others. The gains' geometric mean is 1, so compare scores only within one set of logs.
5. A segment's **score** is the fourth root of its mean fourth power, in mg, with the gains divided out. Hard knocks count for more in it than in the `rms` beside it.
6. A route's **dose** adds up those fourth powers over each leg's time, at that leg's speed, and takes the fourth root. Lower is gentler.

A pass doesn't count if it's under 5 m, if its readings are flat (an rms under 5 mg, as from a dead sensor), or if no chain of shared streets links its bike to the main group. A leg is **unmeasured** unless one pass that counts covers three quarters of its length. It's then charged as the roughest measured street, or as bad cobbles (1,000 mg) if that's worse. The speed law and the 1,000 mg haven't been checked against real rides.

## Speed
A month of 20 bikes at 400 Hz is 4.6 billion readings, in 20 GB of logs with 360,000 passes. With the logs in the file cache, on four cores of an AMD EPYC with AVX-512, `streets`, `route` and `passes` each take about 0.6 s, in 25 MB. Two fifths of that time is the system copying the files. With only AVX2 they take 1.2 s, and on one core 2.2 s. `slow/month.py FOLDER PROGRAM...` makes up such a month, and times and compares programs on it.

Memory grows by about 28 bytes for each pass, and the log that's being read takes a few hundred for each of its own. Rows with quoted cells take about three times as long, and readings with tabs or plus signs over ten times.

## What's proved, and what's tested
Proved, for every input on which the code returns:
- The recommended route's legs, waits included, add up to no more than the time limit.
- If any route is on time, one is recommended, and none that's on time has a lower dose. The dose's arithmetic is only tested.
- The score to charge for a segment with no measurement, or too short a one, is at least 1,000 mg and at least every measured street's. Deciding which passes count and how much they cover, and putting that score into the dose, are only tested.
- A row below 3 km/h changes nothing in the recorder that builds the passes. That deleting such rows from a log changes no gain or score is tested through the whole command.

Only tested:
- The vector code gives exactly the plain versions' readings, averages, totals, jolt counts and peak positions. It's compared on generated inputs, and the built program is compared with a separate version in Python.
- Reading logs in parts on several cores gives exactly the passes, or the first bad line, that a plain reader finds. Speeds and rates are read as the library reads them.
- Gains and scores are exactly those of a version that keeps every pass, and the table of passes is exactly a plain one.
- Calibration agrees with a plain solver, and finds the known gains and roughness of a made-up city to within 4%.
- Reading the files, refusing bad rows, and printing.

Indexes and sums that the compiler couldn't prove safe are checked at run time.
