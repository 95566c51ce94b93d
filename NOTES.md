# Notes

## Open questions about the spec
- **Should she hear of three empty flasks where three advised swaps overlap?** With a long delay, an
  advised flask can be due before either of the two before it is changed. Each such line says "have two
  empty flasks ready", as the ticket words it, and names only the flask just before.
- **Is it all right that a flask changed as purity is lost can be impure, if that's after one step?** With
  0.2 milliliters of water in glycol, the first drop is pure and the loss is told at 7 seconds. A flask
  that's changed then holds 90.5 percent water, since the ticket keeps the steps' volumes as they were.

## Rules that must always hold
1. I'm told of a plateau only if the thermometer stayed within my band for as long as I asked.
2. I'm told of a plateau only where the thermometer is steadier than just before and just after it,
   as far as the run goes. I'm told of each real one, unless a longer steady stretch overlaps it, told
   or not, or it beats the hold by less than a step.
3. An event has the same number and place at every level of detail, whatever flasks I change.
4. No liquid is lost or invented: my flasks and the pot hold just what was poured in.
5. The temperatures, purities and times are the ones that the textbook's equations give, in steps of
   a ten-thousandth of what was poured in. The first drop that I hear of is the textbook's for what was
   poured in, with its reading, shares, pot and stages.
6. Everything I hear is a complete sentence with its units in words, and nothing is laid out in
   columns.
7. A flask change is due at the first step that reaches what I asked for. It's made there, or with a
   delay at the first step whose spoken time is at least that much later. Otherwise I'm told that the
   moment never came, or that the run ends too soon after it.
8. A setup that makes no sense is refused with a reason, and never narrated. Whether its numbers make
   sense is judged only by the ranges in README.md.
9. If I make the advised changes myself, I get just the advised flasks, and recover just what was
   promised.
10. No other changes at spoken totals recover more than the advice.
11. Asking for advice changes nothing else that I hear.
12. By the times that I hear, no flask is changed sooner than my delay after it's due.
13. My delay changes no event, and no event's number.
14. Without a delay, I hear nothing of one: each change is made as it's due, and is told as changed.
15. A name is refused only for a rule that it breaks, and I'm told which.

## Other rules
- A plateau's band is its highest temperature less its lowest, at the top of the column. Meeting the
  band or the time exactly counts.
- A steady stretch is announced only if it lasts for the hold and outlasts every steady stretch that
  overlaps it, and the earlier wins a tie. So of two pauses that are less than two bands apart, the
  shorter may go untold.
- Stretches are compared on the thermometer's smooth curve, which joins the steps' unrounded
  temperatures and times by straight lines. Later readings are those at the end of their steps, so the
  curve has the first drop's a step before the start. A plateau is told from its first step to its last.
- Rises, plateaus, changes of purity, a flask's range of readings and a liquid's peak share all count
  from the first drop. What the first step collects, and how long it takes, are those of the whole step.
- Where the climb only gathers speed, or only slows, no plateau lies part way along it. If it only
  gathers speed from the first drop, an opening plateau begins at the start. If it only slows until
  the heat is turned off, a closing plateau lasts until then.
- With no plateau, I hear that the thermometer never stays within my band only if every stretch within
  it is too short, also as it would be spoken, and with a step added at each end. Otherwise I hear
  that no pause clearly stays within it.
- A plateau's spoken length is the difference of its two spoken times, so it can be up to a second
  more than it lasted. The hold is compared with how long it really lasted.
- A rise, or a rare fall, is announced for a gap before, between or after plateaus, if the thermometer
  ends it more than one band from where it began.
- Events at the same moment go in this order: the first drop, purity lost, a new main liquid, purity
  gained, a rise or a plateau, the end. A first drop that's already pure has no purity event.
- Every percentage of a mixture is by volume. The main liquid is named first, and one that would round
  to 0 percent isn't named. Nothing is called 100 percent pure.
- The run goes in steps of a ten-thousandth of the starting volume, and flasks change between steps.
  The drop that sets off a change goes into the new flask. With a delay, the drops go into the old
  one until the step where the change is made.
- Flask changes are made in the order that they're due. A temperature or a time is reached when it
  would be spoken, which is to a tenth of a degree or to a second. A volume isn't rounded like that,
  and is reached when the total is within a millionth of it. If it's never reached though the total
  rounds up to it or beyond, I'm told so.
- A change at a reading below the first drop's spoken one is due at the start, "when the thermometer is
  already above" it. If it's missed, the run still "ends too soon after the thermometer reaches" it.
- Changes that are due on one step go in this order: by event, by temperature, by time, by volume.
  Those of one kind go from the lowest number up, however they were typed.
- Each change waits from its own due step, so delays don't add up.
- Missed changes are told before the flasks, by kind in that same order and then as they were typed,
  whether they were never due or due too late.
- A change that's made at the start, at the end or on the step of another leaves a flask empty, and
  that's told. A change at an event that doesn't exist is refused.
- With `--event`, the flasks are told only if a change was asked for.
- If an option other than a flask change is given twice, the last one counts.
- Options are no finer than what's spoken: tenths of a degree or of a percent, whole seconds, and
  microliters. Purity is above 50 percent and below 100.
- Antoine's equation is used at every temperature of the run, even outside the range it was fitted to.
- In a name, a tab or a no-break space counts as a space, and an en dash as a hyphen. A name that breaks
  several rules is refused for the first of them in README.md's list.
- Refusals are sentences too. They name options and fields as those are typed, but don't repeat a
  file's name, or an unknown name that has other symbols in it.
- A setup is refused if it has an unknown field.
- Of the sets of changes that recover exactly as much, to the picoliter, the advice has the fewest
  changes, and then the lower total where they first differ. So where several spoken totals change
  the flask on one step, it gives the lowest. Her own changes, band and hold don't affect its totals.
- The advised changes, and those that they're compared with, are all made with her delay. So a delay
  can change the advised totals.
- Finding the advice adds at most two seconds to any run.
- The advice comes after all else, also with `--event`: the number of changes, the advised flasks at
  her level of detail without the pot, and a line for each liquid in the setup's order. A refused
  command gives no advice.
- An advised change is placed after the last event at or before the step where it's due, with that
  step's reading. With a delay she hears that it "is due" there, and without one that it "comes".
- If the advice has a change, its first line ends by telling her to go by the totals.
- If an advised flask's spoken due time is earlier than the spoken time at which the one before it is
  changed, its line ends by telling her to have two empty flasks ready. Equal times don't count, and
  her own flasks get no such sentence.
- For a liquid that the advice doesn't recover, she hears its highest share of any drop, even the
  last, which no flask gets. That can be above the purity, since the advice adds up all the liquids,
  keeps to spoken totals and allows for her delay.
- If she asked for any change, even one that's missed, each liquid's line says what her flasks recover,
  which can be more than the advice does. It then names each flask of hers whose share is below the
  purity but is spoken as the purity. If she asked for none, no flask is named so.
