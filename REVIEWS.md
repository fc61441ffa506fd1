# Reviews

## 2027-01-09, of 15eae4e
One small bug, in `--short-names`. I found none in who trades what.

### What I tried
All of it was on the built program.
- 20,000 random small rosters with times, skills, several offers and namesakes, against a search of
  every plan that I wrote from README.md. Each plan was a best one, and kept the staffing rules
  whichever swaps were called off. `--short-names` changed only names.
- 5,000 random notices with long names in several alphabets. None stopped the program. I measured
  300 in Chromium, and no box or arrow covered another box, and no text left its box.
- Odd dates, times, counts and names, CR LF, UTF-16, a file cut short, the same file twice, and the
  program's own output as its input.
- Saving through links, over the input, to a folder, and printing to a full disk.
- Up to 10,000 volunteers. The slowest run took 9 s, for 300 who each accept 1,400 shifts.

### Bug: `--short-names` can show two people alike, with no message
Run this with `--short-names`. The `В` of `Волкова` is Cyrillic.

    shift: Mon sorting
      places: 1

    shift: Tue van
      places: 1

    volunteer: Anna Bell
      offers: Mon sorting
      accepts: Tue van

    volunteer: Anna Волкова
      offers: Tue van
      accepts: Mon sorting

- **The right answer:** both keep their full names, and standard error names each. README.md says
  "People who would look the same keep their full names", `--help` says so too, and rule 6 in
  NOTES.md needs each to find her own arrow. The ticket allows an initial in any alphabet.
- **What it did:** the arrows say `Anna B.` and `Anna В.`, which are drawn alike, and both boxes read
  as "Anna B.'s place". Standard error is empty, and it exits with 0.
- It happens in plain ASCII too. `Maria Ivanova` and `Maria lopez` become `Maria I.` and `Maria l.`,
  which I couldn't tell apart on the notice in Chromium.

It takes a rare pair of names. NOTES.md says that short names "are compared as any names are", which
the program does, but it makes no exception to rule 6.

### For the owner to decide
These follow the rules as they're written, so I don't count them as bugs. I saw each one happen, with
exit code 0 and no message.

**Someone is given a shift that they aren't qualified for.**
1. A note in brackets can become a skill. With
   `skills: lifting (lapsed: first aid, driving, forklift)`, Ann is given a van that needs driving.
   A note after a `#` is refused for this reason. Should this one be?
2. If a `volunteer` line with no blank line above it is deleted, the person above gets its
   `skills: driving`, and then the van. README.md warns of this.

**Someone is put in two places at once.** Ann is given Tue van, `2027-03-09 13:00-16:00`, although
she's on Tue pantry at that time, if:

3. The pantry's time is typed as `1:00-4:00`, which is read as 1 to 4 at night, or its year is typed
   as 2026. Nobody trades the pantry, so its time isn't printed for anyone to spot the slip. Should
   a time at night, or a date far from all the others, get a warning?
4. The pantry is left out of her `works`. README.md warns of this.

**With `--short-names`, someone follows another person's arrow.** Sam Price moves to the van as
`Sam P.`, and Sam Patel may take that for himself, if:

5. He's in the file as `Sam Patel (van driver)` or `Sam Patel Jr`, so that his own entry is `Sam d.`
   or `Sam J.` README.md gives those forms, but not this result. Should it count as a clash?
6. He works the shift that Sam Price gives up, and offers nothing. It's an open question in NOTES.md.

**Something private goes on the wall.**

7. With `--short-names`, `Okafor, Amara` is `Okafor, A.`, and Sam Patel and Sam Price are both shown
   in full, although that does get a message. Both are in README.md.
8. Without it, `volunteer: Ann Smith # off sick until March` is shown whole, since a name may have
   a `#`.

**The coordinator's file is lost.**

9. `cat week.txt | tmp/main -o week.txt` replaces it with the notice, as NOTES.md says.

**A trade that would have worked is missed.**

10. `skills: drivng` is accepted, and its owner is told that the van needs driving (NOTES.md).
11. Someone with two offers can't trade one for a shift at the same time (README.md's rule 2).
