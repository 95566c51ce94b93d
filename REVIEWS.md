# Reviews

## 2027-01-09, after `--delay` was added
One small bug, in the first drop. None was found in the delay or the advice.

### What was tried
- 600 random setups of 2 to 5 real liquids, with and without a delay. Making the advised changes always
  gave the advised flasks and amounts, and no flask was changed before its delay was over.
- 368 of those with about 800 flask changes each, looking for a clear pause that went untold. None did.
- 400 extreme setups, with up to 200 stages, 99.9999 percent returned, and the lowest and highest
  pressures. None panicked or went unsolved. Five liquids in 1,000 stages took about 90 seconds.
- A separate calculation for two liquids. Part way through three runs, it agreed on the time, the
  reading and the flask's purity, as they're spoken.
- The 23 given cases, which match. Without a delay, 60 setups print the same as before the ticket.
- Delays at the first and last steps and longer than the run, odd values for the options, and setups
  that are cut short, doubled, linked, piped, or have repeated fields or odd names.

### Bug: the first drop can be tens of degrees too hot, where README.md warns of half a degree
Run this setup with `--advise`.

    {"stages": 6, "watts": 50, "returned_percent": 92, "antoine_units": "mmhg_celsius", "liquids": [
     {"name": "water", "milliliters": 0.2, "grams_per_milliliter": 0.998, "grams_per_mole": 18.015,
      "antoine": {"a": 8.07131, "b": 1730.63, "c": 233.426}},
     {"name": "glycol", "milliliters": 99.8, "grams_per_milliliter": 1.113, "grams_per_mole": 62.07,
      "antoine": {"a": 8.0908, "b": 2088.9, "c": 203.5}}]}

- **The right answer.** By McCabe and Thiele's method, this pot's first drop falls at 100.0 degrees
  Celsius and is more than 99.9 percent water. "Limits" allows that with 2 percent or less of a very
  volatile liquid the reading "can be half a degree high".
- **What it did.** "The first drop falls at 121.8 degrees Celsius. It is 90.5 percent water and 9.5
  percent glycol." There's no event for water losing its purity, and the advice says that its share
  "peaks at 90.5 percent". With 0.21 milliliters of water, it does say 100 degrees.
- **Other cases.** Each has 8 stages and 100 milliliters in all.
  - 2 percent pentane in decane, with 50 percent returned, is told as 72.4 degrees and should be 69.8.
  - 1 percent pentane in decane, with 70 percent returned, is told as 70.1 and should be 61.3.
  - 0.1 percent methanol in glycol, with 95 percent returned, is told as 133.8 and should be 93.6.

These cases were searched for, and each has a little of a liquid that boils far below the rest. Rule 5
of NOTES.md allows for steps, so the owner may accept the readings, but the warning is wrong as it stands.

### For the owner to decide
These keep to the ticket and the notes, but could hurt her at the bench.

1. **The reading in the advice sounds like a cue, and isn't one.** For benzene and toluene with
   `--delay 15s`, she hears "The change comes after event 4, at 94.6 degrees Celsius." Beginning the
   swap at 94.6 degrees recovers no benzene, in place of 34.6 milliliters. This is the second open
   question in NOTES.md. It can happen with no delay too: changing at the advice's 94.6 and 102.1
   degrees recovers no toluene, in place of 50 milliliters. Should she be told the reading at which a
   change is due, or to go by the total?
2. **The advice can have her begin one swap before another is over.** For the three alkanes with
   `--delay 30s`, flask 3 is due at 31 minutes 33 seconds and changed at 32 minutes 3 seconds, but flask
   4 is due at 31 minutes 49 seconds. Should advised changes be at least her delay apart?
3. **The advice leaves no margin, and doesn't say so.** Its totals for benzene and toluene with
   `--delay 15s` are 36 and 42 milliliters. If she takes 20 seconds she recovers no benzene, and if she
   takes 10 she recovers no toluene, since the flask is then 94.9 percent pure.
4. **In a slow run, a short delay costs a whole step.** With a liter of benzene and toluene, 50 watts
   and 99 percent returned, `--change-at-time 5m --delay 15s` is due at 6 minutes 8 seconds and changed
   at 7 minutes 22 seconds. The volume is only 0.2 milliliters off, but the time isn't one to rehearse.
5. **Two gaps under "Limits" give a misleading account with no warning.** A pressure of 760, meant as
   millimeters of mercury, has benzene's first drop at 164.6 degrees, and the short account never says
   the pressure. And with `--band 30`, the alkanes' last 10 steady minutes are told as part of a rise.
