# Notes

## Open questions about the spec
- **What does a log look like?** The spec gives no format, so README.md defines one: CSV, with a burst of vertical readings in each row. It has a column for the sampling rate, which the spec doesn't mention, because distances need it.
- **When is a bike parked?** Taken as below 3 km/h, since GPS speed wanders while a bike stands still.
- **What is a jolt?** Taken as an unbroken run of readings at least 1 g from the pass's average. `--jolt` changes the 1 g.
- **How rough is an unmeasured street?** Taken as the roughest measured street, or as bad cobbles (1,000 mg) if that's worse. A route over one can still win, and the answer then says so. The stricter reading would never recommend such a route.
- **How does speed matter?** Mean squared vibration is taken to grow in proportion to speed, as it does on a standard random road. Neither this nor the 1,000 mg has been checked against real rides.
- **How does load matter?** Each bike is calibrated separately for each 20 kg band of load.

## Rules that must always hold
1. The jolt counts and peak positions that I see are exactly what a plain loop over my readings gives.
2. Whatever shakes my bike while it's parked never changes a street's score.
3. A street that nobody has measured is never taken for a smooth one.
4. The route that I'm told to take always fits my time limit.
5. If any proposed route is on time I get one, and no other that's on time is gentler.
6. A street doesn't look rougher just because a faster rider or a stiffer bike measured it.
7. A damaged file is refused with its line number, and never gives half an answer.
