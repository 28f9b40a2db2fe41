# Reviews

## 2027-01-08, at dac0a31
Two bugs, both small and at the exact edge of a rule. No panic, lost data or late advice was found.

### Tried
- 1,200 random sets of logs and routes, against a separate version written from README.md and NOTES.md. `passes`, `odd`, `streets` and the advice of `route --ease` all agreed. README.md's examples print what it says.
- Quotes, byte-order marks, line endings, blank lines, odd names and numbers, repeated headers, and many forms of `--within`.
- A log that's cut short, named twice, linked or piped, or that grows, shrinks, is replaced or is deleted while it's read. The program's own output as a log.
- A million passes, 100,000 routes, 30,000 logs, a chain of 10,000 bikes and a row of 40 million readings. None took over about 4 s.

### Bug 1: a pass of exactly three quarters of a visit can leave it unmeasured, so the rougher route wins
log.csv:

    bike,load_kg,segment,speed_kmh,rate_hz,readings_mg
    tulp,25,Kade,12,1,1100 900 1100 900 1100 900 1100 900 1100
    tulp,25,Brick,12,1,1300 700 1300 700 1300 700 1300 700 1300 700 1300 700

routes.csv:

    route,segment,meters,seconds
    asphalt,Kade,40,12
    brick,Brick,40,12

Run `bumpmap route log.csv --routes routes.csv --within 1m`.

**Right:** take asphalt, with no unmeasured meters and a dose of 186. Nine seconds at 12 km/h are exactly 30 m, as `passes` shows, and that's three quarters of 40 m. README.md says that such a pass covers the visit.

**Seen:** the advice is for a street that scores three times as much. With 39.999 in place of Kade's 40, asphalt wins.

    route    seconds  meters  unmeasured_m  dose  verdict
    asphalt       12      40            40  1665  on time
    brick         12      40             0   558  recommended

Of 88 exact cases, with whole speeds from 8 to 25 km/h and a row for each second, 25 were called unmeasured. One is 27 s at 10 km/h, for a leg of 100 m.

### Bug 2: splitting an unmeasured leg can win a tie for a much slower route
Use the same log.csv, `--within 10m`, and this routes.csv:

    route,segment,meters,seconds
    direct,Steeg,30.3,9
    bridge,Steeg,10.1,3
    bridge,Brug,0,300
    bridge,Steeg,20.2,6

**Right:** `Take direct: 9s`. Both have a dose of 1557 and 30.3 m of unmeasured street, and NOTES.md then gives the tie to the quickest. With 30, 10 and 20 m, direct does win.

**Seen:** `Take bridge: 309s of the 600s allowed.`

### For the owner to decide
README.md or NOTES.md names each of these gaps, so they aren't counted as bugs. Each was tried, and could hurt a user. There's no warning unless one is mentioned.

A rough street can look smooth:
- **A dead sensor can be missed.** A flat stretch needs 32 readings, and is sized by the pass's average pace. A 100 m pass at 2 Hz that's dead for 75 m still measures its street, at 194. So does one at 100 Hz that crawls for a minute, and is then dead for 28 m at 25 km/h. "How it scores" in README.md says "any 5 m stretch", and NOTES.md gives the narrower rule.
- **A pass that turns back covers street that nobody rode.** 40 m in, a stop and 40 m out cover a leg of 100 m.
- **A tiny leg hides an unmeasured street.** With a 40 m pass, a leg of 100 m has a dose of 2317. As two of 50 m, with 1 mm of another segment between them, it has 211. The advice names only that other segment.
- **One mishap can calibrate a bike.** If a bike's only shared pass had a loose lid, that becomes its gain, and no pass is odd. Cobbles that only it rode, at nine times the asphalt's shaking, then score the same as the asphalt.
- **A real pothole is set aside** if one pass in four hits it. The street scores 91, with the note "1 odd pass".
- **A change of rate skews a pass.** Logging its rough half at 50 Hz, and the rest at 400, takes its score from 384 to 264.

A smooth street can look rough, or unknown:
- **Shaking while parked counts if GPS wanders,** though the spec says that it never does. Six seconds of loading at 3.1 km/h take a street from 91 to 1011. One such second, straight before riding off, takes it to 647.
- **A log that's cut inside its last reading** is accepted. Cutting 980 to 9 takes a street from 18 to 135.
- **A log that's named twice counts twice,** so its kerb may no longer be odd. That takes a street from 91 to 653. With only three passes, a kerb is never odd.
- **One long pass by another bike can uncalibrate a fleet.** 225 m on the 100 m street that linked two bikes leaves their other streets unknown, as "bike not calibrated".
- **A route that goes there and back** along a fully measured street is charged as unmeasured, and loses to brick.

The advice can be of little use:
- **A mistyped route name, or a file of routes that's cut short, gives part of a route,** which tends to win. With `canal` on one leg and `Canal` on the other, a 40 s route is advised as "20s of the 30s allowed".
- **`--ease` eases nothing if it can't ease everything.** With 20 s to spare, and 16 s needed for the brick alone, the courier is told to slow down nowhere. Standard error says why. This is the open question in NOTES.md.

## 2027-01-08, at b37c6ab
A second review of the same code, which looked where the first didn't. It found two more bugs, and bugs 1 and 2 are still open.

### Tried
- 40 random logs of 13 MB, so that each is read in parts, with up to 2,000 interleaved bikes, extreme readings and mixed quoting. Each was read with and without AVX-512, on one core and from a pipe. Starts, fourth totals, jolts and peaks all matched a separate version, and a bad row late in each file got the right line.
- Names made with 129,000 different characters, odd file names, 34 odd files of routes, closed streams, and 5,000 logs with only 32 open files allowed. There was no panic.
- 3,000 bikes with known gains, linked in five shapes, with the rows in two orders. Every gain was right. A chain with very uneven links took 26 s, but no real fleet is like it.
- Rides made from a known street by README.md's own speed law, with braking, partial passes and mishaps.

### Bug 3: a rider's change of speed within a pass changes the street's score, so the rougher route wins
Kade and Dam each have 30 m of the same asphalt and then 10 m of cobbles, and Dam's cobbles are a quarter rougher. The courier brakes for Dam's, to a quarter of the speed. By README.md's speed law, that halves the swings, from 750 to 375. log.csv:

    bike,load_kg,segment,speed_kmh,rate_hz,readings_mg
    tulp,25,Kade,18,1,100 -100 100 -100 100 -100
    tulp,25,Kade,18,1,600 -600
    tulp,25,Dam,18,1,100 -100 100 -100 100 -100
    tulp,25,Dam,4.5,1,375 -375 375 -375 375 -375 375 -375

routes.csv:

    route,segment,meters,seconds
    kade,Kade,40,8
    dam,Dam,40,8

Run `bumpmap route log.csv --routes routes.csv --within 1m`.

**Right:** take kade. No meter of Dam is smoother, and SPEC.md says that scores allow for speed.

**Seen:** `Take dam`, with a dose of 665 against 715, and no warning. `streets` scores Kade 388. Dam's score depends on how it was ridden, though its `rms` is always 351:

| km/h on the asphalt (swing) | km/h on the cobbles (swing) | Dam's score |
|-|-|-|
| 18 (100) | 18 (750) | 484 |
| 4.5 (50) | 4.5 (375) | 484 |
| 18 (100) | 4.5 (375) | 361 |
| 4.5 (50) | 18 (750) | 595 |

So a street does look rougher because a rider went faster, against rule 6 in NOTES.md. It shows with noisy readings at 400 Hz too: braking from 20 to 8 km/h for 10 m of cobbles takes a 100 m street from 465 to 363. Couriers with cakes will often brake like that. The owner has settled that each reading counts equally within its pass, which bears on this, but README.md's limits warn only of a change of rate.

### Bug 4: a row of routes that isn't UTF-8 is refused without its line number
A spreadsheet on Windows may save Curaçaostraat like this. Use the same log.csv and command:

    printf 'route,segment,meters,seconds\na,Kade,40,8\na,Cura\347aostraat,40,8\n' > routes.csv

**Right:** a refusal that names line 3, by rule 7 in NOTES.md. The same byte in a log gets its line number.

**Seen:** `bumpmap: routes.csv: it isn't UTF-8 text`, with exit code 2.

### For the owner to decide
None of these breaks a written rule. Each was tried, could hurt a user, and isn't in the list above.

The rougher route wins:
- **The wrong pass can be set aside, which makes a mishap worse.** Two equal bikes share two asphalt streets. Tulp rides Kade three times and Dam once, with a loose lid on Dam (nine times the swings). The other rides each once. `odd` blames the other bike's ordinary pass on Kade, and the loose lid is then the only link. Asphalt that only that bike rode scores 301, and loses to cobbles at 167. With `--keep-odd` the asphalt wins, by 156 to 323.
- **Brief passes over a smooth end outvote the rest of a street.** With 20 m of asphalt and 80 m of cobbles, a street scores 426. Thirty passes over just the asphalt, as to a depot's door, make that 263, and it beats brick at 300.
- **A wait that's included in a leg's time looks like gentle riding.** 100 m in 24 s with a 90 s wait has a dose of 885. As one leg of 114 s it has 600, and `--ease` doesn't name it.
- **A route of nothing but waits has a dose of 0.** So a mistyped name on a bridge's row is advised, with 0 meters.

A smooth street that was ridden from end to end is unmeasured, and loses to brick:
- **One GPS fix on a side street,** at a crossing halfway along, cuts each of ten rides in two. A log that moves on to a new file there does the same to its ride.
- **A load that flickers between 19.9 and 20.1 kg** makes each 4 m row a pass. The street's note is "pass under 5 m".

Rows of routes can be lost:
- **Two ditto marks (`"`) in the route column are read as one quoted name.** With `kade,Kade,50,12`, `",Brug,0,900` and `",Brick,50,12`, a 924 s route is advised as "12s of the 600s allowed". The only sign is a garbled name in the table.
- **If `--routes` is given twice,** the first file is ignored without a word.
