# Notes

## Rules that must always hold
1. An angle comes back exactly as it was measured, to the second.
2. A loop that's sent in goes back to the field if it misses by more than the tolerance, or crosses
   or touches itself, whichever way it faces. Nobody can describe, check or seal it. One that's
   within tolerance and clear of itself is never sent back. A curve is judged by its arc, and never
   by what only its chord would cross.
3. No difference between the description and the measurements gets sealed unless a checker has
   resolved it. That includes a curve and a stated area.
4. Only a licensed surveyor seals, and what's sealed is just what they were looking at.
5. A sealed survey never changes, and is never lost, even if its loop wouldn't pass today.
6. A sealed survey is replaced only by a new one that cites it, and by one at most. Every one
   that's in force can be replaced.
7. Correcting a name never loses or alters anyone's work.
8. A name changes only by a correction, and the record always shows who made it, and what the name
   was before.
9. If a loop misses because of a single wrong distance, that leg is among its suspects.
10. A code lets nobody in once the admin who handed it out is disabled, unless it's from a build that
    didn't record who that was.

## Other rules
- The tolerance is a ratio of the miss to the perimeter. It starts at 1:10,000, and a surveyor can
  change it. A loop is judged by the one in force when it's sent in.
- A difference may stand if the checker gives a reason, as for a distance that's kept from an old
  deed. The description still has to close, and to keep clear of itself.
- One person may do several jobs on one survey, if they hold those duties. So a drafter who is also
  a checker can check their own description.
- A replacement is of the same parcel, so it can't rename, split or merge parcels. Its name can be
  corrected only in case or spacing, and any other correction gets `bad_citation`.
- A correction is refused if a survey couldn't be opened now with that name and the same citation,
  even if only its case changes. It's tested for its revision, its stage, its name and then its
  citation, though a name that's blank, too long or has a control character gets its 400 first.
- A withdrawn survey's name can't be corrected. It gets `wrong_stage`, as a sealed one does.
- If the right name is a sealed parcel's, the survey has to be withdrawn, and one opened that cites.
- A correction that a later one has replaced stays in the survey's past revisions.
- A parcel is known by its name, with no official number. So Lot #7, or a Lot 7 with a Cyrillic o,
  can be sealed beside Lot 7 without citing it.
- Monuments are in free words. A course that's disguised in one is for the checker to notice, as when
  it's in words, an azimuth, misspelled, in look-alike letters or in the first monument.
- A monument may speak of a curve or an area, as in "the corner of a tract containing 5 acres".
- Every revision is kept whole, in memory, with no quota.
- A loop that has been accepted stays so if the tolerance is later tightened, and its description is
  held to the same one as it was.
- The allowance for a tie covers any loop whose chords add up to at most 1.4 times its perimeter. Only
  one of curves under 0.05 long, with chords longer than their arcs, can have more.
- Doubling back along a leg counts as crossing. Two straight neighbors with exactly opposite
  bearings always do, even if drawing the last leg to the start swings it 0.01 clear.
- A curve turns through at most 330°, and its chord is within 0.02 of what its radius and arc give.
  The miss follows the chords, and the perimeter counts the arcs.
- A curve is drawn with its central angle between its two corners, so its drawn radius may not be
  quite the measured one. Its share of the area goes by the measured one.
- Neighbors with a curve among them may meet a second time, if the sliver between their meetings is
  nowhere 0.001 wide.
- Only a loop or a description that passes has an area. One that was stored before there were areas
  never gets one, but a new description's stated area is compared with what its loop encloses.
- A stated area is compared with the measured loop's, and not with that of its own courses. The
  loop's is rounded to two places first, and then to as many as were written, counting final zeros.
- A comma after the last "point of beginning" needs an area after it. A stated area that's too large
  to store, which is over 900 trillion, is unreadable.
- A loop, description, check or seal keeps the verdict that it was given, even if it wouldn't pass
  today. But each new description is judged by today's rule, so one that follows such a loop can't
  be checked.
- To look for a crossing, a loop that's within tolerance has its last leg drawn to the start. So a
  slight overshoot isn't a crossing. The stored measurements are never adjusted. Nor is a crossing
  of the first leg by the last named in a loop that misses, which goes back for its miss.
- A suspect is one leg's distance or bearing. A wrong angle that turns all of the later legs isn't
  looked for. On a curve it's a reading of the chord, and correcting it leaves the arc as it was in
  the perimeter. Its best fit is the chord alone, which may not suit the radius and the arc.
- A description starts at the crew's first corner and goes the same way around. One that doesn't
  shows as many differences.
- Courses are paired with legs in order, and only the longer list has any left over, chosen to make
  the fewest differences. So if one course is left out and another added, those between them differ.
- A second of arc, or a thousandth of a unit, is a difference. N 90°00'00" E and S 90°00'00" E aren't.
- Monuments aren't compared with anything, so even a survey with no differences needs a check.
- In a course's monument, an offset needs a comma, as in 0.2' N, 0.3' E, or it reads as a bearing. An
  N or S only ends a word if it follows a digit, a letter, an initial and its period, or a word and its
  apostrophe. So it doesn't in 0.2'N or pin.N. The first monument may have a bearing, as a tie to another.
- Sending a survey back clears its description and its check, and to the field also its loop. They
  stay in its past revisions.
- A description can't have an invisible character, such as a zero-width space or a soft hyphen. Nor
  can the name in a survey that cites no other. A reason or a license has to have something visible,
  and nothing that changes how text is shown.
- Parcel names that differ only in case or spacing are the same parcel. But a space that's left out
  altogether makes another name, since Lot 1 2 isn't Lot 12.
- Before a quote in a name, a numeral such as ½ counts as a digit, so 6½' Drain isn't 6½" Drain.
- If an earlier build sealed two styles of one name, both stay in force, and each is replaced in its
  own spelling. YILDIZ is another style of Yıldız, and not just another case, so it can't replace it.
- Several surveys of a parcel may be under way. The first to be sealed wins, and the others can
  then never be sealed as that parcel, since a citation can't be edited. One that cites nothing can
  still have its name corrected to another parcel's, and be sealed as that.
- The admin isn't a surveyor unless given that duty, but can give it to anyone, themselves included.
- Nobody can reset a forgotten password, since they could then seal as its owner. The admin
  disables the account, for good, and invites the person under a new name.
