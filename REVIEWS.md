# Reviews

## 2027-01-09, after `--delay` was added
One small bug, in the first drop. None was found in the delay or the advice.

### What was tried
- 600 random setups of 2 to 5 real liquids, with and without a delay. Making the advised changes always
  gave the advised flasks and amounts, and no flask was changed before its delay was over.
- 368 of those with about 800 flask changes each, looking for a clear pause that went untold. None did.
- 400 extreme setups, with up to 200 stages, 99.9999 percent returned, and the lowest and highest
  pressures. None panicked or went unsolved. Five liquids in 1,000 stages took about 90 seconds.
- A separate calculation for two liquids. Part way through three runs, it agreed on the time, the
  reading and the flask's purity, as they're spoken.
- The 23 given cases, which match. Without a delay, 60 setups print the same as before the ticket.
- Delays at the first and last steps and longer than the run, odd values for the options, and setups
  that are cut short, doubled, linked, piped, or have repeated fields or odd names.

### Bug: the first drop can be tens of degrees too hot, where README.md warns of half a degree
Run this setup with `--advise`.

    {"stages": 6, "watts": 50, "returned_percent": 92, "antoine_units": "mmhg_celsius", "liquids": [
     {"name": "water", "milliliters": 0.2, "grams_per_milliliter": 0.998, "grams_per_mole": 18.015,
      "antoine": {"a": 8.07131, "b": 1730.63, "c": 233.426}},
     {"name": "glycol", "milliliters": 99.8, "grams_per_milliliter": 1.113, "grams_per_mole": 62.07,
      "antoine": {"a": 8.0908, "b": 2088.9, "c": 203.5}}]}

- **The right answer.** By McCabe and Thiele's method, this pot's first drop falls at 100.0 degrees
  Celsius and is more than 99.9 percent water. "Limits" allows that with 2 percent or less of a very
  volatile liquid the reading "can be half a degree high".
- **What it did.** "The first drop falls at 121.8 degrees Celsius. It is 90.5 percent water and 9.5
  percent glycol." There's no event for water losing its purity, and the advice says that its share
  "peaks at 90.5 percent". With 0.21 milliliters of water, it does say 100 degrees.
- **Other cases.** Each has 8 stages and 100 milliliters in all.
  - 2 percent pentane in decane, with 50 percent returned, is told as 72.4 degrees and should be 69.8.
  - 1 percent pentane in decane, with 70 percent returned, is told as 70.1 and should be 61.3.
  - 0.1 percent methanol in glycol, with 95 percent returned, is told as 133.8 and should be 93.6.

These cases were searched for, and each has a little of a liquid that boils far below the rest. Rule 5
of NOTES.md allows for steps, so the owner may accept the readings, but the warning is wrong as it stands.

### For the owner to decide
These keep to the ticket and the notes, but could hurt her at the bench.

1. **The reading in the advice sounds like a cue, and isn't one.** For benzene and toluene with
   `--delay 15s`, she hears "The change comes after event 4, at 94.6 degrees Celsius." Beginning the
   swap at 94.6 degrees recovers no benzene, in place of 34.6 milliliters. This is the second open
   question in NOTES.md. It can happen with no delay too: changing at the advice's 94.6 and 102.1
   degrees recovers no toluene, in place of 50 milliliters. Should she be told the reading at which a
   change is due, or to go by the total?
2. **The advice can have her begin one swap before another is over.** For the three alkanes with
   `--delay 30s`, flask 3 is due at 31 minutes 33 seconds and changed at 32 minutes 3 seconds, but flask
   4 is due at 31 minutes 49 seconds. Should advised changes be at least her delay apart?
3. **The advice leaves no margin, and doesn't say so.** Its totals for benzene and toluene with
   `--delay 15s` are 36 and 42 milliliters. If she takes 20 seconds she recovers no benzene, and if she
   takes 10 she recovers no toluene, since the flask is then 94.9 percent pure.
4. **In a slow run, a short delay costs a whole step.** With a liter of benzene and toluene, 50 watts
   and 99 percent returned, `--change-at-time 5m --delay 15s` is due at 6 minutes 8 seconds and changed
   at 7 minutes 22 seconds. The volume is only 0.2 milliliters off, but the time isn't one to rehearse.
5. **Two gaps under "Limits" give a misleading account with no warning.** A pressure of 760, meant as
   millimeters of mercury, has benzene's first drop at 164.6 degrees, and the short account never says
   the pressure. And with `--band 30`, the alkanes' last 10 steady minutes are told as part of a rise.

## 2027-01-09, a second look at the same code
Two small bugs: a refusal that gives a false reason, and a limit that README.md understates. No wrong
temperature, time or share was found. The bug and the questions above are still open.

### What was tried
This review left the delay alone, and looked at the events, the deeper levels of detail and the refusals.

- A separate calculation for 3 to 5 liquids, on 237 random setups at `--detail stages`. It gave the same
  changes of purity and of the main liquid, and had a pause at each plateau that was clearly over the
  hold. Of about 26,500 readings and shares, all agreed but a few on steep climbs in 6 setups. Those were
  under 2 degrees off, which rule 5 of NOTES.md allows for as steps.
- 100 setups with bands of 0.1 to 8, holds of 1 second to 10 minutes and purities of 50.1 to 99.9. The
  events stayed the same with the liquids in reverse order, with the constants in bars and kelvins, and
  with 1,000 times the volume and the power.
- 900 setups searched for pauses that go untold, and 300 with crossing vapor pressures searched for a
  falling thermometer. The deepest fall was half a degree.
- Liquid air, a vacuum, no stages, nothing returned, and liquids that boil alike.
- 33 names from catalogs and other scripts, about 45 slips in a setup, and about 55 mistyped commands.
  Files in UTF-16 and Latin-1 or nested very deeply, options before the file, and a full disk.
- Ten liquids in 100 stages took at most 18 seconds, as README.md says, and 19 liquids in 20 stages 12.

### Bug 1: a chemical name is refused for a rule that it keeps
In examples/benzene-toluene.json, change the name "benzene" to "(-)-menthol" or "(S)-(-)-limonene".

- **The right answer.** Either the account, or a refusal that says what's wrong. NOTES.md allows at most
  three marks in a row, and these have four and five. But README.md says "The refusal says what's
  allowed", and neither it nor the refusal tells the tutor of that limit.
- **What it did.** It exits with 2 and says "On line 8 of the setup, the field name must be in words,
  with no symbols but the hyphens, commas, apostrophes and brackets of a chemical name." The name has no
  symbols but hyphens and brackets, and is written as catalogs write it. "(S)-limonene" is accepted.

### Bug 2: a pause can go untold with no other pause near it, where README.md says that it can't
Run this setup with no options.

    {"stages": 4, "watts": 50, "returned_percent": 90, "antoine_units": "mmhg_celsius", "liquids": [
     {"name": "butanol", "milliliters": 80, "grams_per_milliliter": 0.81, "grams_per_mole": 74.12,
      "antoine": {"a": 7.4768, "b": 1362.39, "c": 178.77}},
     {"name": "octane", "milliliters": 80, "grams_per_milliliter": 0.703, "grams_per_mole": 114.23,
      "antoine": {"a": 6.91868, "b": 1351.99, "c": 209.155}}]}

- **The right answer.** The climb slows at the end, and stays between 124.1 and 125.1 degrees for the
  last 5 minutes 44 seconds. "Limits" says that for a pause to give way "takes pauses less than two
  bands apart". The only other pause is from 118.9 to 119.9 degrees, over four bands away. So either
  this one is told, or that sentence is wrong.
- **What it did.** It tells no closing plateau: "The thermometer climbs from 119.9 to 125.1 degrees
  Celsius in 1 hour 10 minutes 23 seconds." With `--band 0.5` it does tell one, from 124.6 to 125.1.

Rule 2 of NOTES.md allows this, since a slower part of the climb overlaps the pause. It happened in
about 1 in 200 of the searched setups at the default band, and every such pause was faint.

### For the owner to decide
6. **A reading that the thermometer sinks to changes the flask at the start.** Take 10 milliliters each
   of methanol and chloroform in 80 of glycol, with 4 stages, 50 watts and 90 percent returned. The first
   drop is at 63.5 degrees, and she hears that a rise begins from 63.2 at 46 minutes 3 seconds. With
   `--change-at-degrees 63.2` she hears "Flask 1 is changed at the start, when the thermometer reaches
   63.2 degrees Celsius. It holds nothing." Any reading below the first drop's is told that way. Should
   she hear that the thermometer was already above it?
