# Notes

## Rules that must always hold
1. The jolt counts and peak positions that I see are exactly what a plain loop over my readings gives.
2. Whatever shakes my bike while it's parked never changes a gain or a street's score. Nor does any reading in a run under 5 m.
3. A street that nobody has measured is never taken for a smooth one. Splitting a leg, with or without a wait, never makes an unmeasured street measured.
4. The route that I'm told to take always fits my time limit, with any eased legs.
5. If any proposed route is on time I get one, and no other that's on time is gentler.
6. A street doesn't look rougher just because a faster rider or a stiffer bike measured it. No reading in a pass under half its segment's longest changes a gain.
7. A row that can't be read is refused with its line number, and I never get half an answer.
8. At most a quarter of a street's passes that aren't brief are ever set aside, and never a pass whose own score is lower than one that's kept there.
9. `odd` lists every pass that's set aside, and no other.
10. An odd pass measures nothing: so long as the same passes are odd, none of its readings changes a gain, a street's score or a dose.
11. The time and the dose that I'm told with `--ease` are just what the route would get if I wrote the eased times into my file of routes.
12. Easing never makes a dose higher.
13. If a pass's swings follow the speed law, the speeds and rates at which its parts were ridden and logged don't change its score.
14. Each line of a file of routes, but for the header and blank lines, is one leg, or I get a refusal with a line number.
15. A pass that counts, and is three quarters as long as a visit, always measures it. Only a pass of tens of thousands of rows may need a hair more.

## Other rules
- A log's format is the one that README.md gives. A last line with no line break is accepted as complete.
- A load is from 0 to 1,000 kg, a speed from 0 to 100 km/h, and a rate from 1 to 100,000 Hz. A row outside those is refused, even if it's parked.
- A leg is at most 1,000,000 meters and 1,000,000 seconds. Its time is above 0, with at most three decimal places.
- One leg that's faster than 100 km/h refuses the whole file of routes, with exit code 2. Exactly 100 km/h is allowed. Each leg is judged alone, and any slower time is believed.
- Blank lines are skipped, even above a header. Spaces around a cell or its quotes are dropped, but names otherwise have to match exactly, in case too. A log's cell may be quoted, but can't hold a line break.
- A row of routes whose cells are all empty, such as `,,,`, is a blank line. A log refuses such a row.
- A cell of routes that runs on past its line is refused with two lines: the one where its row starts, and the next that has a quote.
- A log may interleave bikes, but each bike's rows have to be in the order they were ridden. A pass never continues into another file, and a log that's named twice counts twice.
- A bike is parked below 3 km/h. Its parked row ends its run, whatever load and segment the row names, and another bike's doesn't. A run also ends with its pass.
- A run of exactly 5 m is kept. That limit, and those for a brief pass and for covering a visit, allow a trillionth for rounding.
- Passes are divided before their short runs are left out, so GPS that wanders onto another segment still ends a pass. A pass's start is its first row that's kept, and `passes` lists each log's in that order.
- A stop doesn't end a pass, and nor does a change of rate.
- Scores, the `rms` and gains scale each reading by its row's speed, and count it by its length. A pass's average, whether it's flat, and all that `passes` prints take the readings as they were logged, and count each equally.
- A score or an `rms` that's halfway between two whole numbers, to within a trillionth, is rounded up.
- A jolt is an unbroken series of readings at least 1 g from the pass's average. `--jolt` changes the 1 g.
- Mean squared vibration is taken to grow in proportion to speed, and each bike is calibrated separately for each 20 kg band of load.
- A pass's average is rounded to a whole mg. If several readings tie for the peak, the first is reported. `peak_reading` counts from 1 within `peak_line`.
- To find a flat stretch, a pass is cut into stretches with equal numbers of readings, which are 5 m long at its average pace and have at least 32 readings. One flat stretch drops the whole pass from the gains and scores. `passes` still lists it.
- A segment's longest pass is found over all the logs, and may be odd, or by a bike that isn't calibrated. Flat passes and those with no run of 5 m are ignored. A pass of exactly half that length isn't brief.
- A brief pass that isn't odd, and whose bike and load have a gain, counts in its street's score, in coverage and in the numbers of passes. `longest_m` is the longest pass that counts.
- In a fit every pass that takes part counts equally, and in a street's score each pass counts by its length.
- The main group of bikes is the one that covers the most segments with passes that aren't brief, or in a tie, the one with the first segment by name.
- If a gain is over a million, or under a millionth, in either fit, the logs are refused, by `odd` too. With `--keep-odd` there's only the first fit.
- The `score` and `usual` that `odd` prints use the first fit's gains, so they needn't be on the scale of `streets`.
- A pass that stops counting because its bike is no longer calibrated hasn't been set aside, and `odd` doesn't list it.
- If another group of bikes becomes the main one in the second fit, its passes count without being judged.
- The advice names a ridden street that had odd passes even if that street is now unknown.
- `--keep-odd` comes after the command's name, as `--jolt` and `--routes` do.
- A segment that was only ever parked on isn't listed.
- All the rows with one route's name are one route. Nothing checks that its legs join up, or that the routes have the same ends.
- A wait never parts a visit, whatever segment it names, and nor do other routes' rows. A ridden leg on another segment does, however short. A visit's meters are added up to the nearest nanometer, unless that would make it longer.
- An unmeasured street is charged as the roughest measured one, or as 1,000 mg if that's worse. A route over one may still win, and the answer then says so.
- Doses are compared as printed, in whole numbers. A tie goes to the route with the least unmeasured street, then the quickest, then the first. Those lengths are compared to the nearest nanometer, however they're split into legs or visits.
- A route's meters and unmeasured meters are rounded to the nearest, but anything above 0 shows as at least 1.
- A route that takes exactly the limit is on time. If none is on time, the table is still printed.
- `--ease` never changes which route is chosen, even if another would be gentler once eased, or would leave time to ease.
- A wait isn't a visit, so it never makes a street rough.
- An eased time that's just halfway between two milliseconds is rounded up.
- The line about easing is printed whenever a leg is eased, even if the two doses print the same.
- With `--csv`, a name that a spreadsheet would run as a formula gets a ' before it.
