# Notes

## Rules that must always hold
1. The jolt counts and peak positions that I see are exactly what a plain loop over my readings gives.
2. Whatever shakes my bike while it's parked never changes a gain or a street's score. Nor does any reading in a run under 5 m.
3. A street doesn't look rougher just because a faster rider or a stiffer bike measured it. If a pass's swings follow the speed law, the speeds and rates at which its parts were ridden and logged don't change its score. No reading in a brief pass changes a gain.
4. At most a quarter of a street's passes that aren't brief are ever set aside, and never a pass whose own score is lower than one that's kept there. `odd` lists every pass that's set aside, and no other.
5. An odd pass measures nothing: so long as the same passes are odd, none of its readings changes a gain, a street's score or a dose.
6. A street that nobody has measured is never taken for a smooth one. Splitting a leg, with or without a wait, never makes an unmeasured street measured.
7. A pass that counts, and is three quarters as long as a visit, always measures it. Only a pass of tens of thousands of rows may need a hair more.
8. If any proposed route is on time I get one, and no other that's on time is gentler. The route that I'm told to take always fits my time limit, with any eased legs.
9. Easing never makes a dose higher. The time and the dose that I'm told with `--ease` are just what the route would get if I wrote the eased times into my file of routes.
10. A row that can't be read is refused with its line number, and I never get half an answer. Each line of a file of routes that's accepted, but for the header and blank lines, is one leg.

## Other rules
### Reading the files
- Blank lines are skipped, even above a header, and a last line needs no line break. A row whose cells are all empty, such as `,,,`, is blank in a file of routes, but a log refuses it.
- Any cell may be quoted. Spaces around a cell or its quotes are dropped, but names otherwise have to match exactly, in case too.
- A cell of routes that runs on past its line is refused with two lines: the one where its row starts, and the next that has a quote.
- A load is from 0 to 1,000 kg, a speed from 0 to 100 km/h, and a rate from 1 to 100,000 Hz. A row outside those is refused, even if it's parked.
- A leg is at most 1,000,000 meters and 1,000,000 seconds, and its time is above 0, with at most three decimal places. Its speed is judged alone: exactly 100 km/h is allowed, and any slower time is believed.
- A log may interleave bikes, but each bike's rows have to be in the order they were ridden.

### Passes
- A bike's parked row ends its run, whatever load and segment the row names, and another bike's doesn't. A run also ends with its pass.
- Passes are divided before their short runs are left out. A pass's start is its first row that's kept, and `passes` lists each log's in that order.
- A pass's average, whether it's flat, and all that `passes` prints take the readings as they were logged, and count each equally. The average is rounded to a whole mg.
- If several readings tie for the peak, the first is reported. `peak_reading` counts from 1 within `peak_line`.

### Gains and scores
- A segment's longest pass, which decides what's brief, is found over all the logs. It may be odd, or by a bike that isn't calibrated, but flat passes and those with no run of 5 m are ignored.
- A brief pass that isn't odd, and whose bike and load have a gain, counts in its street's score, in coverage and in the numbers of passes. `longest_m` is the longest pass that counts.
- In a fit every pass that takes part counts equally. In a street's score and `rms`, each pass counts by its length.
- The main group of bikes is the one that covers the most segments with passes that aren't brief, or in a tie, the one with the first segment by name.
- If a gain is over a million, or under a millionth, in either fit, the logs are refused, by `odd` too. With `--keep-odd` there's only the first fit.
- Passes are judged with the first fit's gains, so the `score` and `usual` that `odd` prints needn't be on the scale of `streets`. A pass whose bike loses its gain in the second fit stops counting, but `odd` doesn't list it. If another group becomes the main one then, its passes count without being judged.
- A segment that was only ever parked on isn't listed.

### Routes
- A wait is no part of a visit, whatever segment it names, so it never makes a street rough. Other routes' rows don't part a visit.
- A route that takes exactly the limit is on time. If none is on time, the table is still printed.
- Doses are compared as printed, in whole numbers. A tie goes to the route with the least unmeasured street, then the quickest, then the first.
- A route over an unmeasured street may still win, and the advice then says so. It also names each ridden street that had odd passes, even one that's now unknown.
- The route is chosen before any easing, even if another would be gentler once eased, or would leave time to ease. The line about easing is printed whenever a leg is eased, even if the two doses print the same.

### Rounding and printing
- A run of exactly 5 m is kept, and a pass of exactly half the longest isn't brief. Those limits, and the one for covering a visit, allow a trillionth for rounding.
- A visit's meters are added up to the nearest nanometer, unless that would make it longer. In a tie, unmeasured lengths are compared to the nearest nanometer, however they're split into legs or visits.
- A route's meters and unmeasured meters are shown to the nearest meter, but anything above 0 shows as at least 1.
- A score or an `rms` that's halfway between two whole numbers, to within a trillionth, is rounded up. So is an eased time that's just halfway between two milliseconds.
- With `--csv`, a name that a spreadsheet would run as a formula gets a ' before it.
