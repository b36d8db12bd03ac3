# Notes

## Open questions
The spec is silent on these. Each says what the service does until the owner decides.
- **What is the firm's tolerance?** It's a ratio of the miss to the perimeter. It starts at
  1:10,000, and a surveyor can change it. A loop is judged by the one in force when it's sent in.
- **May a sealed description differ from the measurements?** Yes, where the checker has written
  down why, as for a distance that's kept from an old deed. It still has to close.
- **May one person do several jobs on one survey?** Yes, if they hold those duties, since the firm
  is small. So a drafter who is also a checker can check their own description.
- **What makes a survey a replacement?** Being of the same parcel. Once a parcel has a sealed
  survey, another has to cite it. So a replacement can't rename, split or merge parcels.

## Rules that must always hold
1. An angle comes back exactly as it was measured, to the second.
2. A loop that crosses itself, or misses by more than the tolerance, goes back to the field. Nobody
   can describe, check or seal it.
3. No difference between the description and the measurements gets sealed unless a checker has
   resolved it.
4. Only a licensed surveyor seals, and what's sealed is just what they were looking at.
5. A sealed survey never changes, and is never lost.
6. A sealed survey is replaced only by a new one that cites it, and by one at most.
