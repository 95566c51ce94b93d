# Notes

## Open questions about the spec
- **Is an ideal mixture enough?** The tutor supplies only vapor pressure constants, so the program
  uses Raoult's law. It can't show an azeotrope, such as that of ethanol and water.
- **Does "detail by stage" mean the column's stages, or the phases of the run?** Both are given: any
  event can be heard by itself, and the deepest level describes each column stage at that event.
- **Who chooses the plateau's band?** It's taken to be the student, so it's on the command line.

## Rules that must always hold
1. I'm told of a plateau only if the thermometer stayed within my band for as long as I asked.
2. An event has the same number and place at every level of detail, whatever flasks I change.
3. No liquid is lost or invented: my flasks and the pot hold just what was poured in.
4. The temperatures, purities and times are the ones that the textbook's equations give.
5. Everything I hear is a complete sentence with its units in words, and nothing is laid out in
   columns.
6. A flask is changed just when I asked, or I'm told that the moment never came.
7. A setup that makes no sense is refused with a reason, and never narrated.
