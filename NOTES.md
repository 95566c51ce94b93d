# Notes

## Rules that must always hold
1. I'm told of a plateau only if the thermometer stayed within my band for as long as I asked, and was
   steadier than just before and just after, as far as the run goes. I'm told of each real one, unless
   a longer steady stretch overlaps it, told or not, or it beats the hold by less than a step.
2. An event has the same number and place, whatever my level of detail, flask changes and delay.
3. No liquid is lost or invented: my flasks and the pot hold just what was poured in.
4. The temperatures, purities and times are the ones that the textbook's equations give, in steps of
   a ten-thousandth of what was poured in. The first drop that I hear of is the textbook's for what was
   poured in, with its reading, shares, pot and stages.
5. Everything I hear is a complete sentence with its units in words, and nothing is laid out in
   columns.
6. A flask change is due at the first step that reaches what I asked for. Without a delay it's made
   there, and I hear only that the flask is changed. With one, it's made at the first step whose spoken
   time is at least that much later, and never sooner. If it isn't made, I'm told that it was never
   due, or that the run ends too soon after it.
7. A setup that makes no sense is refused with a reason, and never narrated. Its numbers are judged
   only by the ranges in README.md. A name is refused only for a rule that it breaks, and I'm told which.
8. If I make the advised changes myself, I get just the advised flasks, and recover just what was
   promised. No other changes at spoken totals recover more.
9. Asking for advice changes nothing else that I hear.

## Other rules

### Events
- A plateau's band is its highest temperature less its lowest, at the top of the column. Meeting the
  band or the hold exactly counts.
- Steady stretches are compared on the thermometer's smooth curve, which joins the steps' unrounded
  temperatures by straight lines, and has the first drop's a step before the start. Of two that overlap
  and last equally long, the earlier wins. A plateau is told from its first step to its last.
- Where the climb only gathers speed, or only slows, no plateau lies part way along it. If it only
  gathers speed from the first drop, an opening plateau begins at the start. If it only slows until
  the heat is turned off, a closing plateau lasts until then.
- If there's no plateau, but some stretch within the band may have lasted for the hold, she hears that
  no pause clearly stays within it.
- A plateau's spoken length is the difference of its two spoken times. The hold is compared with how
  long it really lasted.
- A rise, or a rare fall, is announced for each gap before, between or after plateaus in which the
  thermometer ends more than one band from where it began.
- Rises, plateaus, changes of purity, a flask's range of readings and a liquid's peak share all count
  from the first drop. A first drop that's already pure has no purity event.
- Events at the same moment go in this order: the first drop, purity lost, a new main liquid, purity
  gained, a rise or a plateau, the end.
- In a mixture, the main liquid is named first, and one that would round to 0 percent isn't named.
  Nothing is called 100 percent pure.

### Flasks
- Without a delay, the drop that sets off a change goes into the new flask.
- Changes are made in the order that they're due. Those that are due on one step go by event, by
  temperature, by time and then by volume.
- A change that's made at the start, at the end or on the step of another leaves a flask empty, and
  that's told.
- Missed changes are told before the flasks, by kind in that same order and then as they were typed,
  whether they were never due or due too late.
- If a volume is never reached, though the total rounds up to it or beyond, she's told so.
- With `--event`, the flasks are told only if a change was asked for.

### Advice
- The advice is told with `--event` too. It has the number of changes, the advised flasks at her level
  of detail without the pot, and a line for each liquid in the setup's order. If it has a change, its
  first line tells her to go by the totals.
- Of the sets of changes that recover exactly as much, to the picoliter, the advice has the fewest
  changes, and then the lower total where they first differ. Her own changes, band and hold don't
  affect its totals.
- An advised change is placed after the last event at or before the step where it's due. With a delay
  she hears that it "is due" there, and without one that it "comes".
- Only advised swaps are said to overlap. That goes by their spoken times, and equal times don't count.
- For a liquid that the advice doesn't recover, she hears its highest share of any drop, even the
  last, which no flask gets. That can be above the purity.
- If she asked for any change, even one that's missed, each liquid's line says what her flasks recover.
  It then names each flask of hers whose share is below the purity but is spoken as the purity.

### The command and the setup
- If an option other than a flask change is given twice, the last one counts.
- Options are no finer than what's spoken: tenths of a degree or of a percent, whole seconds, and
  microliters. Purity is above 50 percent and below 100.
- An event that doesn't exist is refused, and so is a setup with an unknown field.
- Refusals name options and fields as those are typed, but don't repeat a file's name, or an unknown
  name that has other symbols in it.
- In a name, a tab or a no-break space counts as a space, and an en dash as a hyphen. A name that breaks
  several rules is refused for the first of them in README.md's list.
- Antoine's equation is used at every temperature of the run, even outside the range it was fitted to.
