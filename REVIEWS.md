# Reviews

## 2027-01-08, at dac0a31
Two bugs, both small and at the exact edge of a rule. No panic, lost data or late advice was found.

### Tried
- 1,200 random sets of logs and routes, against a separate version written from README.md and NOTES.md. `passes`, `odd`, `streets` and the advice of `route --ease` all agreed. README.md's examples print what it says.
- Quotes, byte-order marks, line endings, blank lines, odd names and numbers, repeated headers, and many forms of `--within`.
- A log that's cut short, named twice, linked or piped, or that grows, shrinks, is replaced or is deleted while it's read. The program's own output as a log.
- A million passes, 100,000 routes, 30,000 logs, a chain of 10,000 bikes and a row of 40 million readings. None took over about 4 s.

### Bug 1: a pass of exactly three quarters of a visit can leave it unmeasured, so the rougher route wins
log.csv:

    bike,load_kg,segment,speed_kmh,rate_hz,readings_mg
    tulp,25,Kade,12,1,1100 900 1100 900 1100 900 1100 900 1100
    tulp,25,Brick,12,1,1300 700 1300 700 1300 700 1300 700 1300 700 1300 700

routes.csv:

    route,segment,meters,seconds
    asphalt,Kade,40,12
    brick,Brick,40,12

Run `bumpmap route log.csv --routes routes.csv --within 1m`.

**Right:** take asphalt, with no unmeasured meters and a dose of 186. Nine seconds at 12 km/h are exactly 30 m, as `passes` shows, and that's three quarters of 40 m. README.md says that such a pass covers the visit.

**Seen:** the advice is for a street that scores three times as much. With 39.999 in place of Kade's 40, asphalt wins.

    route    seconds  meters  unmeasured_m  dose  verdict
    asphalt       12      40            40  1665  on time
    brick         12      40             0   558  recommended

Of 88 exact cases, with whole speeds from 8 to 25 km/h and a row for each second, 25 were called unmeasured. One is 27 s at 10 km/h, for a leg of 100 m.

### Bug 2: splitting an unmeasured leg can win a tie for a much slower route
Use the same log.csv, `--within 10m`, and this routes.csv:

    route,segment,meters,seconds
    direct,Steeg,30.3,9
    bridge,Steeg,10.1,3
    bridge,Brug,0,300
    bridge,Steeg,20.2,6

**Right:** `Take direct: 9s`. Both have a dose of 1557 and 30.3 m of unmeasured street, and NOTES.md then gives the tie to the quickest. With 30, 10 and 20 m, direct does win.

**Seen:** `Take bridge: 309s of the 600s allowed.`

### For the owner to decide
README.md or NOTES.md names each of these gaps, so they aren't counted as bugs. Each was tried, and could hurt a user. There's no warning unless one is mentioned.

A rough street can look smooth:
- **A dead sensor can be missed.** A flat stretch needs 32 readings, and is sized by the pass's average pace. A 100 m pass at 2 Hz that's dead for 75 m still measures its street, at 194. So does one at 100 Hz that crawls for a minute, and is then dead for 28 m at 25 km/h. "How it scores" in README.md says "any 5 m stretch", and NOTES.md gives the narrower rule.
- **A pass that turns back covers street that nobody rode.** 40 m in, a stop and 40 m out cover a leg of 100 m.
- **A tiny leg hides an unmeasured street.** With a 40 m pass, a leg of 100 m has a dose of 2317. As two of 50 m, with 1 mm of another segment between them, it has 211. The advice names only that other segment.
- **One mishap can calibrate a bike.** If a bike's only shared pass had a loose lid, that becomes its gain, and no pass is odd. Cobbles that only it rode, at nine times the asphalt's shaking, then score the same as the asphalt.
- **A real pothole is set aside** if one pass in four hits it. The street scores 91, with the note "1 odd pass".
- **A change of rate skews a pass.** Logging its rough half at 50 Hz, and the rest at 400, takes its score from 384 to 264.

A smooth street can look rough, or unknown:
- **Shaking while parked counts if GPS wanders,** though the spec says that it never does. Six seconds of loading at 3.1 km/h take a street from 91 to 1011. One such second, straight before riding off, takes it to 647.
- **A log that's cut inside its last reading** is accepted. Cutting 980 to 9 takes a street from 18 to 135.
- **A log that's named twice counts twice,** so its kerb may no longer be odd. That takes a street from 91 to 653. With only three passes, a kerb is never odd.
- **One long pass by another bike can uncalibrate a fleet.** 225 m on the 100 m street that linked two bikes leaves their other streets unknown, as "bike not calibrated".
- **A route that goes there and back** along a fully measured street is charged as unmeasured, and loses to brick.

The advice can be of little use:
- **A mistyped route name, or a file of routes that's cut short, gives part of a route,** which tends to win. With `canal` on one leg and `Canal` on the other, a 40 s route is advised as "20s of the 30s allowed".
- **`--ease` eases nothing if it can't ease everything.** With 20 s to spare, and 16 s needed for the brick alone, the courier is told to slow down nowhere. Standard error says why. This is the open question in NOTES.md.
