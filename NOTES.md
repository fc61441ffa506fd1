# Notes

## Open questions
The spec leaves these open. Each says what the program does today.

- **Can a volunteer want different replacements for different shifts?** No. A volunteer may offer
  several shifts, but has one list of replacements, and any of those may replace any offer. That
  keeps "as many people as possible" exact and quick to solve.
- **Can two shifts clash in time?** A shift is only a name, so the program can't tell. A volunteer
  who offers two shifts may receive any two that they accept, and so shouldn't accept two that
  overlap, or one that they already work.
- **May a shift that's already below its minimum trade?** Yes, one for one, since that leaves no
  place empty. It may also gain people, but it never ends with fewer than it had.

## Rules that must always hold
1. If I give up a shift, it's one that I offered, and I get exactly one in return, which I accepted
   and am qualified for.
2. No shift ends with more people than it has places.
3. A place is left empty only if its shift stays at or above its minimum.
4. If somebody else's ring or chain falls through, mine still keeps those rules.
5. No other plan within the rules moves more people.
6. The notice shows me whose place I take, or else why my request is unmet, and nothing covers it.
