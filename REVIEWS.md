# Reviews

The six bugs below have since been mended, and so have a disabled admin's codes. The owner has settled
the other points as they stand.

## 2027-01-08, at bd2b5b7
All of this was seen through the built server, in feet, at the starting tolerance of 1:10,000.

### Bugs, worst first
**1. A loop that misses by exactly the tolerance is sent back or not, by the way it faces.**
- Input: the loop N 30-00-00 E 250.05; S 60-00-00 E 250; S 30-00-00 W 249.95; N 60-00-00 W 250.
- Right: stage `drafting`. Its sides are exactly parallel, so it misses by just 0.1 in 1,000. NOTES.md
  says that a miss of exactly the tolerance passes, and its rule 2 that such a loop is never sent back.
- Seen: stage `field`, with `perimeter` 1000, `miss` 0.1, `precision` 9999, `is_within_tolerance` false
  and four suspects. Facing north, it passes. It fails at 44 of the 90 whole degrees from 0 to 89.
  A description with those courses, of a 250-foot square that faces the same way, gets `bad_boundary`
  at its check, whatever the reasons. It takes an exact tie, so it will be rare.

**2. Two spellings of one name can both be sealed, and neither cites the other.**
- Input: seal `Yıldız Farm`, with dotless i's, and then open `YILDIZ FARM` with no `replaces`. Or seal
  `6" Main Easement`, and then open `6″ Main Easement`, with U+2033.
- Right: 409 `must_cite`. By NOTES.md, names that differ only in case are the same parcel, and one that
  differs from a sealed name only in the style of its quotes is refused. `20′ Strip` is refused after
  `20' Strip`, and a bearing takes ″ for ".
- Seen: 201, and the second is sealed too. A search for the first name doesn't show it. Opening `IŞIK`
  as a replacement of the sealed `Işık` gets `bad_citation`.

**3. Some ordinary monuments are refused as if they had a bearing.**
- Input: a course that ends "to a pin on the north line of U.S. 50 West". Likewise "to a disk at
  N 5000.00, E 2000.00", "to a monument at 1200 South 300 East Street" and "to the corner of
  Smith's 40, west of the road".
- Right: 200. NOTES.md says that monuments are in free words, apart from "thence", a bearing and an
  offset with no comma. No reader would take a highway's name or a coordinate for one of those.
- Seen: 422 `unreadable`, "only 'to' and a monument, with no bearing or 'thence', may follow the unit".
  Nothing is lost, but the drafter has to guess at a rewording. "US 50 West" and
  "N: 5000.00, E: 2000.00" pass.

### For the owner to decide
These follow from README.md or NOTES.md, but could hurt someone.
- **A name that's sealed with a slip is wrong for good.** If Lot 17 is sealed as "Lot 71", it can't be
  renamed, withdrawn or replaced as "Lot 17". The real Lot 71 then gets `must_cite`, so its survey has
  to cite another parcel's. The open question in NOTES.md on `must_cite` is the same slip, found sooner.
- **A monument can change the boundary, with no difference listed.** "to a pin, and due east 50 feet to
  a stone", "to a pin, then North, 45 East 50 feet" and "to a pin, less and except the north 50 feet"
  were each sealed with none. So was "Beginning at a pin, then N 45-00-00 E 50 feet to a stone". Only
  the checker's reading stops these.
- **A little punctuation makes another parcel.** "Lot #7" was sealed beside "Lot 7", and "Lot 8 - A"
  beside "Lot 8-A", with no citation or warning.
- **The admin can seal as someone who hasn't joined.** I invited "sam", gave that account a license,
  used its code myself, and sealed as sam. README.md says to give duties after joining, but nothing
  enforces that, or keeps the admin from joining in a person's place.
- **Rounded sines can move an area's last place, and README.md gives areas no margin.** A rectangle of
  100.25 by 150.5 is 15,087.625, and gets 15,087.63 facing north, but 15,087.62 facing N 45-00-00 E.
  There the right figure is listed as a difference, and the wrong one isn't. A square mile that faces
  that way gets 27,878,399.99.
- **Any crew member can fill the memory with tiny requests.** With `STET_MEMORY=200M`, 1,940 renames of
  one loop of 1,000 curves led to 507. Reading and a restart still worked, but no revision can be removed.

### Tried, with nothing found
- About 6,000 generated loops, most with curves, against a separate model of crossings and areas. The
  3,400 that passed were written out as descriptions, and had no differences. Each of 2,175 planted
  blunders in a distance was among the suspects.
- Extreme legs at tolerances of 1 and 1,000,000, odd JSON numbers and fields, 3,000 damaged
  descriptions, and monuments of 500 KB made to be slow. None panicked, and no monument took 0.1 s.
- A survey of 1,000 curves from its loop to its seal, with a rename. No step took 0.1 s.
- Renaming a replacement, a sealed and a withdrawn survey. Names that grow when their case is folded.
  Two seals racing two renames, 25 times, which always left the parcel one sealed survey.
- Paging 1,477 surveys by stage and name, a repeated request, a stranger, disabled and twice-invited
  people, 265 accounts, and a new admin.
- `kill -9` and a restart, which lost nothing. A second server on the same data, and a store that was
  cut short, both refused to start.

## 2027-01-08, a second review, at 91da83b
The code is the same as above, so those findings stand, and aren't repeated. All of this was seen
through the built server, in feet, at 1:10,000 unless it says otherwise.

### Bugs, worst first
**1. The leg with the blunder can be left out of the suspects, and a good leg named in its place.**
- Input, with one leg entered twice: N 00-00-00 E 300; N 90-00-00 E 400; N 90-00-00 E 400;
  S 53-07-48 W 500.
- Right: the distances of legs 2 and 3. README.md says that the suspects are the readings whose
  correction alone would close the loop, and with 0.02 as leg 3's distance, it passes.
- Seen: one suspect, leg 1's bearing, with `miss` 200.0009 and `would_close` false. In 315 of 600
  generated loops with one leg entered twice, neither copy was a suspect.
- Another input, with 25 typed for 0.25: N 00-00-00 E 600; N 45-00-00 E 25; N 00-00-00 E 600;
  N 90-00-00 E 1600; S 53-07-48 W 1999.95. The right suspect is leg 2's distance, since with 0.25 the
  loop passes at 1:16,044. The only one given is leg 5's, with `miss` 3.5319 and `would_close` false.

**2. A name in inches is taken for the same name in feet, and can't be surveyed.**
- Input: seal `6' Drain Easement`, and then open `6" Drain Easement`. Likewise `Parcel A'` and then
  `Parcel A"`, for A prime and A double prime.
- Right: 201. NOTES.md refuses a name that differs only in the style of its quotes, as O’Neil does from
  O'Neil. Six feet and six inches are different things, and so are A′ and A″.
- Seen: 409 `must_cite`, on opening it or renaming a survey to it. Citing the first, as the message
  asks, gets 409 `bad_citation`. So no survey can ever have that name, and the crew has to reword it.

**3. A monument's offset is refused though it has its comma, and a plain bearing gets by.**
This is beside the first review's bug 3, and is best mended with it.
- Input: a course that ends `to a pin 0.2'± N, 0.3'± E of a post`. Likewise with `1'-6" N, 2'-3" E` or
  `2" N, 1-1/2" E`. Right: 200, since NOTES.md asks only that an offset have a comma. Seen: 422
  `unreadable`, as if it had a bearing.
- Input: a course that ends `to a pin, N 45°30'15" Easterly 50 feet to a stone`. Right: 422, since by
  NOTES.md a monument can't have a bearing, even one that a course couldn't have. Seen: 200 with no
  differences, and it was sealed.

### For the owner to decide
These follow from README.md or NOTES.md, but could hurt someone.
- **A loop that crosses itself as measured can be sealed, by which corner the crew starts at.** Take
  N 1000; E 100; S 999.9; E 50; N 999.9; E 850; S 999.6; W 1000, all in due directions. Its last leg cuts
  0.3 into the notch, but is drawn to the start, which clears it. It was sealed, with a description of
  the same courses. Started at its second to fifth leg, it goes back with a `crossing`. The reverse
  happens too: with 1000.1, 1000.1 and 1000.4 for legs 3, 5 and 7, it's 0.3 clear, and is sent back.
- **The area depends on the first corner too.** N 5280; E 5280; S 5280; W 5282 gets 27,878,400, and the
  same legs from the third get 27,888,960. That's 0.24 acre more, in a figure that's shown to 0.01
  square feet.
- **Rounding twice lists the right area as a difference, and passes a wrong one.** A rectangle of 60.15
  by 100.64 that faces north is 6,053.496. "containing 6,053 square feet" gets a difference, with
  `measured_area` 6054, and "6,054" was sealed with none.
- **A disabled admin can come back as a surveyor.** The admin invited "ghost", gave it a license, and
  kept the code. After a new admin had disabled them, the code still worked, and ghost sealed a survey.
  README.md's steps for replacing an admin don't say to look over the accounts that they made.
- **A slip in the tolerance outlasts its correction.** With the tolerance set to 10, a lot of 300 by 400
  that misses by 100 feet was accepted. After it was put back to 10,000, that survey was described,
  checked and sealed. Only the figures in its `closure` show it, and no list picks out such surveys.
- **Full memory can stop logins, and so reading.** With `STET_MEMORY=128M`, I renamed a survey of 1,000
  legs until 507, and then one of 4 legs. `POST /login` then got 507 in all three runs, even after a
  restart, until the limit was raised. So README.md's "Reading still works" is only sure for those who
  have a token. When memory was filled in other ways, logins still worked.

### Tried, with nothing found
- 2,965 planted blunders in a bearing (a wrong quadrant, reversed, a degree or ten minutes off) were all
  among the suspects. Each of 4,853 best fits, sent back in, gave the miss and the verdict that it showed.
- About 1,000 corner parcels of two tangents and a curve, rounded to hundredths, from each first corner.
  Of those within tolerance, only one was sent back, which was thinner than the clearance.
- Odd spellings of distances and areas, CRLF, no-break spaces, and townships and ranges in monuments.
- A check, a redraft, a send-back and a withdrawal racing on one revision, 100 times. Just one won each time.
- Odd names of people, odd queries, an `Idempotency-Key` used again with another body or by another
  person, tokens after a new password or a logout and a restart, and `ADMIN_NAME` set to a crew member's.
- A store that couldn't grow gave 507, and lost nothing. One that was moved while in use soon gave 503,
  and had all that it had accepted. One behind a link started, and one with a flipped bit refused to.
- Filling 512 MB with revisions of a survey of about the largest size, and then `kill -9`. It restarted
  in 3 s under the same limit, and the survey read back the same.
