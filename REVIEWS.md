# Reviews

## 2027-01-08, at bd2b5b7
All of this was seen through the built server, in feet, at the starting tolerance of 1:10,000.

### Bugs, worst first
**1. A loop that misses by exactly the tolerance is sent back or not, by the way it faces.**
- Input: the loop N 30-00-00 E 250.05; S 60-00-00 E 250; S 30-00-00 W 249.95; N 60-00-00 W 250.
- Right: stage `drafting`. Its sides are exactly parallel, so it misses by just 0.1 in 1,000. NOTES.md
  says that a miss of exactly the tolerance passes, and its rule 2 that such a loop is never sent back.
- Seen: stage `field`, with `perimeter` 1000, `miss` 0.1, `precision` 9999, `is_within_tolerance` false
  and four suspects. Facing north, it passes. It fails at 44 of the 90 whole degrees from 0 to 89.
  A description with those courses, of a 250-foot square that faces the same way, gets `bad_boundary`
  at its check, whatever the reasons. It takes an exact tie, so it will be rare.

**2. Two spellings of one name can both be sealed, and neither cites the other.**
- Input: seal `Yıldız Farm`, with dotless i's, and then open `YILDIZ FARM` with no `replaces`. Or seal
  `6" Main Easement`, and then open `6″ Main Easement`, with U+2033.
- Right: 409 `must_cite`. By NOTES.md, names that differ only in case are the same parcel, and one that
  differs from a sealed name only in the style of its quotes is refused. `20′ Strip` is refused after
  `20' Strip`, and a bearing takes ″ for ".
- Seen: 201, and the second is sealed too. A search for the first name doesn't show it. Opening `IŞIK`
  as a replacement of the sealed `Işık` gets `bad_citation`.

**3. Some ordinary monuments are refused as if they had a bearing.**
- Input: a course that ends "to a pin on the north line of U.S. 50 West". Likewise "to a disk at
  N 5000.00, E 2000.00", "to a monument at 1200 South 300 East Street" and "to the corner of
  Smith's 40, west of the road".
- Right: 200. NOTES.md says that monuments are in free words, apart from "thence", a bearing and an
  offset with no comma. No reader would take a highway's name or a coordinate for one of those.
- Seen: 422 `unreadable`, "only 'to' and a monument, with no bearing or 'thence', may follow the unit".
  Nothing is lost, but the drafter has to guess at a rewording. "US 50 West" and
  "N: 5000.00, E: 2000.00" pass.

### For the owner to decide
These follow from README.md or NOTES.md, but could hurt someone.
- **A name that's sealed with a slip is wrong for good.** If Lot 17 is sealed as "Lot 71", it can't be
  renamed, withdrawn or replaced as "Lot 17". The real Lot 71 then gets `must_cite`, so its survey has
  to cite another parcel's. The open question in NOTES.md on `must_cite` is the same slip, found sooner.
- **A monument can change the boundary, with no difference listed.** "to a pin, and due east 50 feet to
  a stone", "to a pin, then North, 45 East 50 feet" and "to a pin, less and except the north 50 feet"
  were each sealed with none. So was "Beginning at a pin, then N 45-00-00 E 50 feet to a stone". Only
  the checker's reading stops these.
- **A little punctuation makes another parcel.** "Lot #7" was sealed beside "Lot 7", and "Lot 8 - A"
  beside "Lot 8-A", with no citation or warning.
- **The admin can seal as someone who hasn't joined.** I invited "sam", gave that account a license,
  used its code myself, and sealed as sam. README.md says to give duties after joining, but nothing
  enforces that, or keeps the admin from joining in a person's place.
- **Rounded sines can move an area's last place, and README.md gives areas no margin.** A rectangle of
  100.25 by 150.5 is 15,087.625, and gets 15,087.63 facing north, but 15,087.62 facing N 45-00-00 E.
  There the right figure is listed as a difference, and the wrong one isn't. A square mile that faces
  that way gets 27,878,399.99.
- **Any crew member can fill the memory with tiny requests.** With `STET_MEMORY=200M`, 1,940 renames of
  one loop of 1,000 curves led to 507. Reading and a restart still worked, but no revision can be removed.

### Tried, with nothing found
- About 6,000 generated loops, most with curves, against a separate model of crossings and areas. The
  3,400 that passed were written out as descriptions, and had no differences. Each of 2,175 planted
  blunders in a distance was among the suspects.
- Extreme legs at tolerances of 1 and 1,000,000, odd JSON numbers and fields, 3,000 damaged
  descriptions, and monuments of 500 KB made to be slow. None panicked, and no monument took 0.1 s.
- A survey of 1,000 curves from its loop to its seal, with a rename. No step took 0.1 s.
- Renaming a replacement, a sealed and a withdrawn survey. Names that grow when their case is folded.
  Two seals racing two renames, 25 times, which always left the parcel one sealed survey.
- Paging 1,477 surveys by stage and name, a repeated request, a stranger, disabled and twice-invited
  people, 265 accounts, and a new admin.
- `kill -9` and a restart, which lost nothing. A second server on the same data, and a store that was
  cut short, both refused to start.
