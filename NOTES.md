# Notes

## Open questions about the spec
- **Should a real pause be told when a longer steady stretch overlaps it, though that one isn't told
  either?** Rule 2 asks for each real plateau, but a plateau has to outlast every steady stretch that
  overlaps it, and that rule wins. With `--band 30`, the three alkanes' last 10 minutes at 125 degrees
  are told as part of a rise. It takes pauses less than two bands apart, so it's rare with a band of
  1 degree. The alternative is that a pause gives way only to a plateau that's told.
- **Should a plateau be told if it beats the hold by less than one step of the run?** Rule 2 asks for
  each real plateau. But events fall on steps, and the steps inside such a plateau may fall short of
  the hold, or there may be only one. Then rule 1 wins, and it isn't told.
- **Are ten thousand steps fine enough for rules 5 and 7?** A liter of benzene and toluene, at 50 watts
  with 99 percent returned, takes over a minute a step, so a change at 5 minutes is made and told at
  6 minutes 8 seconds. And the first drop is really the first step, so with 2 percent or less of a
  very volatile liquid its reading can be half a degree high, and the pot's a degree. The alternative
  is shorter steps where things change fast, and flask changes within a step.
- **Where does a setup stop making sense?** The spec gives no ranges for rule 8. Those below are chosen
  to take laboratory liquids and to refuse the usual slips of units, and they can err both ways. A
  pressure of 760 that was meant as millimeters of mercury is narrated. So are constants for bars and
  degrees Celsius, with which benzene boils at 833 degrees. And constants for degrees Celsius whose c
  is 28, as a fit for glycerol can have, are refused as being for kelvins. The alternative is to ask
  the tutor for each liquid's boiling point, and check the constants against it.

## Rules that must always hold
1. I'm told of a plateau only if the thermometer stayed within my band for as long as I asked.
2. I'm told of a plateau only where the thermometer is steadier than just before and just after it,
   as far as the run goes, and I'm told of each real one.
3. An event has the same number and place at every level of detail, whatever flasks I change.
4. No liquid is lost or invented: my flasks and the pot hold just what was poured in.
5. The temperatures, purities and times are the ones that the textbook's equations give.
6. Everything I hear is a complete sentence with its units in words, and nothing is laid out in
   columns.
7. A flask is changed just when I asked, or I'm told that the moment never came.
8. A setup that makes no sense is refused with a reason, and never narrated.

## Other rules
- A plateau's band is its highest temperature less its lowest, at the top of the column. Meeting the
  band or the time exactly counts.
- A steady stretch is announced only if it lasts for the hold and outlasts every steady stretch that
  overlaps it, and the earlier wins a tie. So of two pauses that are less than two bands apart, the
  shorter may go untold.
- Stretches are compared on the thermometer's smooth curve, which joins the steps' unrounded
  temperatures and times by straight lines. A plateau is told from its first step to its last.
- Where the climb only gathers speed, or only slows, no plateau lies part way along it. If it only
  gathers speed from the first drop, an opening plateau begins at the start. If it only slows until
  the heat is turned off, a closing plateau lasts until then.
- With no plateau, I hear that the thermometer never stays within my band only if every stretch within
  it is too short, also as it would be spoken, and with a step added at each end. Otherwise I hear
  that no pause clearly stays within it.
- A plateau's spoken length is the difference of its two spoken times, so it can be up to a second
  more than it lasted. The hold is compared with how long it really lasted.
- A rise, or a rare fall, is announced for a gap before, between or after plateaus, if the thermometer
  ends it more than one band from where it began.
- Events at the same moment go in this order: the first drop, purity lost, a new main liquid, purity
  gained, a rise or a plateau, the end. A first drop that's already pure has no purity event.
- Every percentage of a mixture is by volume. The main liquid is named first, and one that would round
  to 0 percent isn't named. Nothing is called 100 percent pure.
- The run goes in steps of a ten-thousandth of the starting volume, and flasks change between steps.
  The drop that sets off a change goes into the new flask.
- Flask changes are made in the order of time. A temperature or a time is reached when it would be
  spoken, which is to a tenth of a degree or to a second. A volume isn't rounded like that, and is
  reached when the total is within a millionth of it. If it's missed though the total rounds up to it
  or beyond, I'm told so.
- Changes that fall on one step go in this order: by event, by temperature, by time, by volume. Those
  of one kind go from the lowest number up, however they were typed.
- A change at the start, at the end or at the moment of another leaves a flask empty, and that's
  told. A change at an event that doesn't exist is refused.
- With `--event`, the flasks are told only if a change was asked for.
- If an option other than a flask change is given twice, the last one counts.
- Options are no finer than what's spoken: tenths of a degree or of a percent, whole seconds, and
  microliters. Purity is above 50 percent and below 100.
- The arithmetic sets these ranges: at least 0.001 milliliters of each liquid, at most 1,000,000 in
  all, boiling points below 9,999 degrees Celsius, and a run of under 36,000 years.
- A setup is also refused outside these ranges: 0.01 to 25 grams per milliliter, 2 to 5,000 grams per
  mole, 0.000001 to 25,000 kilopascals, up to 1,000,000 watts, and up to 1,000 stages.
- Antoine constants are refused as being in the other system if c is below 30 for degrees Celsius, or
  above 100 for kelvins.
- Antoine's equation is used at every temperature of the run, even outside the range it was fitted to.
- A liquid's name is words of letters and numbers. It may have hyphens, commas, apostrophes and
  brackets, at most three in a row, and a point between digits. Any other symbol is refused, and extra
  spaces are dropped. A tab or a no-break space counts as a space.
- Refusals are sentences too. They name options and fields as those are typed, but don't repeat a
  file's name, or an unknown name that has other symbols in it.
- A setup is refused if it has an unknown field, or two names that differ only in their capitals.
