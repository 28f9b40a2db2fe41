# Cargo Bike Bump Map

`bumpmap` finds the streets that ruin cakes, and picks a gentle way round them. Couriers log how their cargo boxes shake, and a dispatcher proposes some routes and a time limit. The program works with two numbers, and for both, lower is gentler:

- A street's **score** says how hard it shakes a typical bike at 15 km/h, whichever bike measured it and at whatever speed. It's in thousandths of g (mg). A street here is one segment, as the logs name it.
- A route's **dose** says how much shaking the load gets in all. It grows with the scores of the route's streets, and with how far and how fast they're ridden.

The program recommends the route with the lowest dose among those that arrive on time.

## Choosing a route
From the top of the project, build the program and run it on the made-up rides in examples/:

    stet build -o tmp/bumpmap
    cd examples
    ../tmp/bumpmap route tulp.csv molen.csv --routes routes.csv --within 1m

That reads two bikes' logs and four routes, and prints:

    route            seconds  meters  unmeasured_m  dose  verdict
    canals                36     150             0  1239  on time
    main roads            49     210             0   613  recommended
    over the bridge      119     125             0   330  late
    alley                 22      90            90  2146  on time

    Take main roads: 49s of the 60s allowed.

The way over the bridge is the gentlest, but it's late. Nobody has measured the alley, so it's assumed to be rough.

Add `--ease 250` to tell the courier to slow down on streets that score 250 or more. The table is the same, and the advice becomes:

    Take main roads: 59.6s of the 60s allowed.
    For a dose of 558 instead of 613, keep to 10 km/h on: Westerstraat

The option takes a whole number from 1 to 100,000. If slowing down would make the route late, as `--ease 100` would here, the route is left as planned, and a line on standard error gives the time that it would need.

## The other commands
A **pass** is one ride along one street. Three more commands show the steps from passes to scores:

    ../tmp/bumpmap passes molen.csv --jolt 800   # each pass's vibration, jolts and sharpest jolt
    ../tmp/bumpmap bikes tulp.csv molen.csv      # how hard each bike shakes
    ../tmp/bumpmap streets tulp.csv molen.csv    # each street's score, roughest first

One kerb or loose lid would outweigh every other pass on its street, so such **odd** passes are set aside. `odd` lists them, each with the line and the reading of its sharpest jolt:

    ../tmp/bumpmap odd tulp.csv molen.csv kerb.csv

That prints:

    start       segment      bike  load_kg  meters  score  usual  peak_mg  peak_line  peak_reading
    kerb.csv:8  Rozengracht  tulp    20-40    61.9   1088    156     3339          9            42

With those logs, `streets` scores Rozengracht 143 and notes "1 odd pass", and the advice ends with `Odd passes were set aside on: Rozengracht`. Put `--keep-odd` after `bikes`, `streets` or `route` to count the odd passes too. Rozengracht then scores 768.

With `--csv`, any command prints just its table, as CSV, so `--ease` then changes nothing. A log named `-` is standard input. The exit code is 1 if no route is on time, 2 for bad input or options, and 3 if the output couldn't be written.

## The files
A **log** is CSV with exactly this header. Each row is a burst of vertical accelerations, such as one for each GPS fix. These **readings** are whole numbers of mg, from -32768 to 32767, with or without gravity.

    bike,load_kg,segment,speed_kmh,rate_hz,readings_mg
    tulp,25,Rozengracht,14.6,400,1012 968 1230 -80 997

A file of **routes** is CSV with a row for each **leg**, whose segment is named as in the logs. All the rows with one route's name are one route. A leg of 0 meters is a wait, and one that's faster than 100 km/h is refused.

    route,segment,meters,seconds
    over the bridge,Rozengracht,60,14.5
    over the bridge,Rozenbrug,0,90

No cell in either kind of file may hold a line break, in any column. So a lone `"`, such as a ditto mark, is refused with its line.

## How it scores
1. Rows below 3 km/h are **parked**, and are dropped. A pass is a series of one bike's other rows on one segment, in one 20 kg band of load. A stop doesn't end a pass, but cuts it into **runs**. Runs under 5 m are left out, since GPS wanders while a bike is being loaded. If a pass has no others, `passes` lists it whole, but it doesn't count.
2. Each reading's **swing** is its distance from the pass's average. Vector code finds the mean squared swing, the total of the fourth powers and the largest swing. It also counts **jolts**, which are unbroken series of swings of at least 1,000 mg, or of what `--jolt` gives.
3. To find a dead sensor, the pass is cut into stretches with equal numbers of readings. Each is 5 m long at the pass's average pace, or has 32 readings if that's more. A stretch is **flat** if the root of its mean squared swing, or **rms**, is under 5 mg. A pass with a flat stretch doesn't count, though `passes` lists it.
4. Each swing is scaled to 15 km/h by its own row's speed, by the **speed law** that its square is proportional to speed. It counts in its pass by the length of street that it covers, which is its row's meters divided by that row's number of readings.
5. Each bike gets a **gain** for each band of load, which says how hard it shakes beside a typical one. Gains come from a least-squares fit to the streets that bikes share, and their geometric mean is 1. A **brief** pass, which is under half as long as the longest on its segment, takes no part in that and links no bikes. A pass doesn't count if no chain of shared streets links its bike to the main group.
6. A street's score is the fourth root of its mean fourth power, with the gains divided out. Hard knocks count for more in it than in the `rms` beside it.
7. A pass's **own score** is what its street would score from it alone. If a street has four or more passes that count and aren't brief, its **usual** score is their highest, after skipping the roughest quarter (rounded down). Any pass that counts there, brief or not, is odd if it scores over twice that. Steps 5 and 6 are then done again without the odd passes. Passes are judged just once, and which are brief doesn't change.
8. Legs that a route rides one after another on the same segment, with or without waits between them, are one **visit** to it. A visit's legs are all **unmeasured** unless one pass that counts covers three quarters of their total length. They're then charged as the roughest measured street, or as bad cobbles (1,000 mg) if that's worse. Any other leg is charged its street's score.
9. A route's dose adds up the fourth powers of those charges over each leg's time, at that leg's speed, and takes the fourth root.
10. With `--ease`, a street is **rough** if any of the recommended route's visits to it is charged the given score or more. Each of the route's legs there is **eased** to 10 km/h. It then takes 0.36 s a meter, to the nearest millisecond, unless it's already as slow.

## Limits
The speed law and the 1,000 mg for an unmeasured street haven't been checked against real rides. Gains are relative to the bikes in the logs, so compare scores only within one set of logs.

A score can be wrong in these ways:
- GPS that wanders for 5 m during a stop, or straight into a real ride, still counts as riding.
- A sensor that's dead for under 10 m or 64 readings, or while the speed changes, can be missed. Its street then counts as measured.
- A real pothole that a quarter of a street's passes or fewer hit can be set aside as odd.
- A mishap can be missed if its street, or its bike, has few passes to compare. An innocent pass can even be set aside in its place.
- One long pass can make the others on its segment brief, whichever bike rode it.
- Many brief passes, such as those to a depot's door, can outvote the rest of a street.

A street can be wrongly called measured, or unmeasured:
- Logs have no positions. So a pass that turns back can seem to cover a street, and a route that goes there and back along one can be called unmeasured.
- One GPS fix on a side street, a new file, or a load that flickers across a band cuts a pass. Its pieces may then be too short to measure the street.
- Any ridden leg on another segment parts a visit, however short it is.
- A pass of tens of thousands of rows may need a hair over three quarters of a visit to measure it, since adding up its rows' lengths rounds them.

These mistakes in the input aren't caught:
- A log or a file of routes that's been cut short is accepted, if what's left can be read. A log that's cut inside its last reading can skew that pass.
- A wait that's included in a leg's time looks like gentle riding, so give it a row of its own.
- Nothing checks that a route's legs join up, or that the routes have the same ends. So a mistyped route name makes a part of a route, even of waits alone, which tends to win.
- A log that's named twice counts twice, and the last of a repeated option wins.

## Speed
A month of 20 bikes at 400 Hz is 4.6 billion readings, in 20 GB of logs with 360,000 passes. With the logs in the file cache, on four cores of an AMD EPYC with AVX-512, `streets`, `route` and `passes` each take about 0.6 s, in about 30 MB. Two fifths of that time is the system copying the files. With only AVX2 they take 1.2 s, and on one core 2.2 s. `odd` takes about as long as `streets`, in about 45 MB. `slow/month.py FOLDER PROGRAM...` makes up such a month, and times and compares programs on it.

Memory grows by about 50 bytes for each pass, or 90 with `odd`, and the log that's being read takes a few hundred for each of its own. A pass's readings are held until it ends, and are then copied once if it has a run to leave out. Rows with quoted cells take about three times as long, and readings with tabs or plus signs over ten times.

## What's proved, and what's tested
Each rule is in bold, followed by the parts of it that are proved and those that are only tested. A proof covers every input on which the code returns. Indexes and sums that the compiler couldn't prove safe are checked at run time. The main definitions are in four files. src/log_format.stet says what a log's lines mean, and src/pass_rules.stet says which passes they make. src/odd_rules.stet says which of those are odd, and src/route_rules.stet says what a route's time and dose are.

These are only tested, and several of the rules rely on them:
- **The arithmetic of gains and scores.** That includes which passes are brief, and which bikes are linked to the main group.
- **What's printed,** and that options such as `--jolt`, `--keep-odd` and `--ease` reach the proved code as they were given.
- **Reading a file of routes:** that each line is one leg or the first bad one is named, and that just the legs over 100 km/h are refused for their speed.
- **Reading a log in parts,** on several cores: that it's cut at the ends of lines, and that every part is put back in order. (Within one part of a file that doesn't change, each byte is proved to be read once.)
- **Checking a log's header, taking the quotes off cells,** and reading a load, speed or rate that isn't a plain decimal of up to eight characters.
- **That the processor's instructions do what the proofs suppose.** The built program is compared with a separate version in Python, with and without AVX-512. The AVX-512 code is only tried on a machine that has it.

**Jolts and peaks match a plain version.** This much is proved:
- The vector code gives exactly the plain versions' readings, averages, totals, jolt counts and first peaks.
- Each row gets the bike, load, segment, speed and rate that its own line gives.
- A log has one pass for each series of a bike's moving rows on one segment in one band of load, and no others. A pass's totals are those of the rows that it keeps, and its peak has the right line and reading.

**Parked vibration never counts.** This much is proved:
- A row below 3 km/h only says that its bike stopped there. Its readings, load and segment change no pass.
- A pass that has a run of 5 m or more is made from those runs alone. Any other pass is dropped before calibration and scoring, which can't read a log for themselves.

It's only tested that no reading in a parked row or a run under 5 m changes a printed gain or score.

**An unmeasured street is never smooth.** This much is proved:
- A street is only measured if it has a pass with a run of at least 5 m, in which no flat stretch was found.
- A visit is only measured if a single such pass is at least three quarters as long, allowing a trillionth and half a nanometer for rounding.
- In a dose, each leg of an unmeasured visit is charged at least 1,000 mg, and at least every measured street's score. Any other leg is charged its own street's score.

It's only tested that a street with a good pass does get measured, even by exactly three quarters, that splitting a leg at the same speed changes neither the dose nor the unmeasured meters, and that a higher score never makes a lower dose.

That a dead sensor makes a flat stretch is only tested too, and just within the limits above.

**Only odd passes are set aside, and they measure nothing.** This much is proved:
- The passes that are set aside are exactly those whose own score is over twice their street's usual, using the gains from before any were set aside. Just those are kept for `odd` to list, once each and in order, with both scores.
- At most a quarter of a street's passes that aren't brief are set aside.
- A pass that's set aside scores higher than every pass that was judged and kept on its street.
- The final gains are fitted to the passes that are left. An odd pass's length still decides which passes are brief.

It's only tested that no reading of an odd pass changes a printed gain, score or dose, so long as the same passes are odd.

**A recommended route fits the limit.** This much is proved:
- The advised route's legs, with its waits and any eased times, add up to no more than `--within`.
- If any route is on time, one is chosen, and none that's on time has a lower dose. Doses are compared as whole numbers, before any easing.

It's only tested that the right route wins a tie, and that the advice is for the route that was chosen.

**Easing slows just the rough streets, and never makes a dose higher.** This much is proved:
- An eased route has the same segments and meters, in the same order.
- Each leg on a rough street takes the longer of its own time and 0.36 s a meter, rounded to a millisecond. Every other leg keeps its time.
- No leg adds more to a dose once it's eased, at any score up to a billion.

It's only tested that the whole route's dose is then no higher, and that the printed time and dose are what the eased times get in a file of routes. The same goes for rounding half a millisecond up, easing the route whenever there's time, and naming the right streets.

**There's never half an answer.** This much is proved:
- A bad row in a log is always refused, and a good one never is. The line number given is the first bad row's.
- No result is printed until all the logs have been accepted.

Which reason a refusal gives is only tested.

**Speed and bike are allowed for.** This much is proved:
- The mean square and mean fourth power that a pass brings to gains and scores come from its rows' exact totals, each scaled by its own row's speed and counted by its length.

It's only tested that a pass whose swings follow the speed law then gets the same score at any speeds and rates. Tests also show that gains and scores match a plain version's, that deleting or changing the brief passes changes no gain, and that calibration finds the known gains and roughness of a made-up city to within 4%.
