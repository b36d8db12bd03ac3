# Notes

## Rules that must always hold
1. An angle comes back exactly as it was measured, to the second.
2. A loop that's sent in goes back to the field if it misses by more than the tolerance, or crosses
   or touches itself, whichever way it faces. Nobody can describe, check or seal it. One that's
   within tolerance and clear of itself is never sent back. A curve is judged by its arc, and never
   by what only its chord would cross.
3. No difference between the description and the measurements gets sealed unless a checker has
   resolved it. That includes a curve and a stated area.
4. Only a licensed surveyor seals, and what's sealed is just what they were looking at.
5. A sealed survey never changes, and is never lost, even if its loop wouldn't pass today.
6. A sealed survey is replaced only by a new one that cites it, and by one at most. Every one
   that's in force can be replaced.
7. Correcting a name never loses or alters anyone's work.
8. A name changes only by a correction, and the record always shows who made it, and what the name
   was before.
9. If a loop misses because of a single wrong distance, that leg is among its suspects.
10. A code lets nobody in once the admin who handed it out is disabled, unless it's from a build that
    didn't record who that was.

## Other rules
These are the ones that neither SPEC.md nor README.md gives.

### Verdicts
- Work keeps the verdict that it was given, even if the tolerance or the service's rules change later.
  A new description is held to its loop's tolerance, but is otherwise judged by today's rules. So one
  that follows an old loop which touches itself can't be checked.
- Sending a survey back clears its description and its check, and to the field also its loop. They
  stay in its past revisions.

### Loops
- The allowance for a tie covers any loop whose chords add up to at most 1.4 times its perimeter. Only
  one of curves under 0.05 long, with chords longer than their arcs, can have more.
- A curve's drawn radius may not be quite the measured one. Its share of the area goes by the measured one.
- A suspect is one leg's distance or bearing. A wrong angle that turns all of the later legs isn't
  looked for. Correcting a curve's chord leaves its arc as it was in the perimeter, so the best fit may
  not suit the radius and the arc.

### Descriptions
- A description starts at the crew's first corner and goes the same way around. One that doesn't
  shows as many differences.
- Courses are paired with legs in order, and only the longer list has any left over, chosen to make
  the fewest differences. So if one course is left out and another added, those between them differ.
- A stated area is compared with what the measured loop encloses, even if the loop was stored with no
  area. That's rounded to two places first, and then to as many as were written, counting final zeros.
- A comma after the last "point of beginning" needs an area after it. A stated area that's too large
  to store, which is over 900 trillion, is unreadable.

### Monuments
- Monuments aren't compared with anything, so even a survey with no differences needs a check. A course
  can hide in one as an azimuth, misspelled or in look-alike letters. The first monument may openly have
  a bearing, as a tie to another.
- An N or S only ends a word if it follows a digit, a letter, an initial and its period, or a word and
  its apostrophe. So it doesn't in `0.2'N` or `pin.N`.

### Names
- A parcel has no official number, and a name that differs in its punctuation is another parcel's. So
  Lot #7 can be sealed beside Lot 7 without citing it. The same goes for a space that's left out
  altogether, since Lot 1 2 isn't Lot 12.
- Before a quote in a name, a numeral such as ½ counts as a digit, so 6½' Drain isn't 6½" Drain.
- If an earlier build sealed two styles of one name, both stay in force, and each is replaced in its
  own spelling. YILDIZ is another style of Yıldız, and not just another case, so it can't replace it.
- A replacement is of the same parcel, so it can't rename, split or merge parcels.
- Several surveys of a parcel may be under way, and the first to be sealed wins. A citation can't be
  edited, so a survey that doesn't cite the winner can never be sealed as that parcel. It has to be
  withdrawn and opened again, unless it cites nothing and its name is corrected to another parcel's.
- A correction is refused if a survey couldn't be opened now with that name and the same citation,
  even if only its case changes. A name that's blank, too long or has a control character gets its 400
  first. Next comes the revision, then the stage, where a sealed or withdrawn survey gets `wrong_stage`,
  then any other fault in the name, and last the citation.

### Invisible characters
- A description can't have an invisible character, such as a zero-width space or a soft hyphen. Nor
  can the name in a survey that cites no other. A reason or a license has to have something visible,
  and nothing that changes how text is shown.

### People
- One person may do several jobs on one survey. So a drafter who is also a checker can check their own
  description.
- Nobody can reset a forgotten password, since they could then seal as its owner. The admin
  disables the account, for good, and invites the person under a new name.
