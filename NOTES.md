# Notes

## Open questions about the spec
- **Is an ideal mixture enough?** The tutor supplies only vapor pressure constants, so the program
  uses Raoult's law. It can't show an azeotrope, such as that of ethanol and water.
- **Does "detail by stage" mean the column's stages, or the phases of the run?** Both are given: any
  event can be heard by itself, and the deepest level describes each column stage at that event.
- **Who chooses the plateau's band?** It's taken to be the student, so it's on the command line.

## Rules that must always hold
1. I'm told of a plateau only if the thermometer stayed within my band for as long as I asked.
2. An event has the same number and place at every level of detail, whatever flasks I change.
3. No liquid is lost or invented: my flasks and the pot hold just what was poured in.
4. The temperatures, purities and times are the ones that the textbook's equations give.
5. Everything I hear is a complete sentence with its units in words, and nothing is laid out in
   columns.
6. A flask is changed just when I asked, or I'm told that the moment never came.
7. A setup that makes no sense is refused with a reason, and never narrated.

## Other rules
- A plateau's band is its highest reading less its lowest, at the top of the column, to a thousandth
  of a degree. Meeting the band or the time exactly counts.
- A steady stretch is announced only if it outlasts every steady stretch that overlaps it, and the
  earlier wins a tie. So a slow climb isn't told as a staircase, and two plateaus that are less than
  two bands apart may be told as one.
- A rise, or a rare fall, is announced for a gap before, between or after plateaus, if the thermometer
  ends it more than one band from where it began.
- Events at the same moment go in this order: the first drop, purity lost, a new main liquid, purity
  gained, a rise or a plateau, the end. A first drop that's already pure has no purity event.
- Every percentage of a mixture is by volume. The main liquid is named first, and one that would round
  to 0 percent isn't named. Nothing is called 100 percent pure.
- The run goes in steps of a ten-thousandth of the starting volume, and flasks change between steps.
  The drop that sets off a change goes into the new flask.
- Flask changes are made in the order of time. A temperature or a time is reached when it would be
  spoken, which is to a tenth of a degree or to a second.
- A change at the start, at the end or at the moment of another leaves a flask empty, and that's
  told. A change at an event that doesn't exist is refused.
- With `--event`, the flasks are told only if a change was asked for.
- Options are no finer than what's spoken: tenths of a degree or of a percent, whole seconds, and
  microliters. Purity is above 50 percent and below 100.
- The arithmetic sets these ranges: at least 0.001 milliliters of each liquid, at most 1,000,000 in
  all, boiling points below 9,999 degrees Celsius, and a run of under 36,000 years.
- Antoine's equation is used at every temperature of the run, even outside the range it was fitted to.
- A setup is refused if it has an unknown field, or two names that differ only in their capitals.
