# Reviews

## 2027-01-09, of 15eae4e
One small bug, in `--short-names`. I found none in who trades what.

### What I tried
All of it was on the built program.
- 20,000 random small rosters with times, skills, several offers and namesakes, against a search of
  every plan that I wrote from README.md. Each plan was a best one, and kept the staffing rules
  whichever swaps were called off. `--short-names` changed only names.
- 5,000 random notices with long names in several alphabets. None stopped the program. I measured
  300 in Chromium, and no box or arrow covered another box, and no text left its box.
- Odd dates, times, counts and names, CR LF, UTF-16, a file cut short, the same file twice, and the
  program's own output as its input.
- Saving through links, over the input, to a folder, and printing to a full disk.
- Up to 10,000 volunteers. The slowest run took 9 s, for 300 who each accept 1,400 shifts.

### Bug: `--short-names` can show two people alike, with no message
Run this with `--short-names`. The `В` of `Волкова` is Cyrillic.

    shift: Mon sorting
      places: 1

    shift: Tue van
      places: 1

    volunteer: Anna Bell
      offers: Mon sorting
      accepts: Tue van

    volunteer: Anna Волкова
      offers: Tue van
      accepts: Mon sorting

- **The right answer:** both keep their full names, and standard error names each. README.md says
  "People who would look the same keep their full names", `--help` says so too, and rule 6 in
  NOTES.md needs each to find her own arrow. The ticket allows an initial in any alphabet.
- **What it did:** the arrows say `Anna B.` and `Anna В.`, which are drawn alike, and both boxes read
  as "Anna B.'s place". Standard error is empty, and it exits with 0.
- It happens in plain ASCII too. `Maria Ivanova` and `Maria lopez` become `Maria I.` and `Maria l.`,
  which I couldn't tell apart on the notice in Chromium.

It takes a rare pair of names. NOTES.md says that short names "are compared as any names are", which
the program does, but it makes no exception to rule 6.

### For the owner to decide
These follow the rules as they're written, so I don't count them as bugs. I saw each one happen, with
exit code 0 and no message.

**Someone is given a shift that they aren't qualified for.**
1. A note in brackets can become a skill. With
   `skills: lifting (lapsed: first aid, driving, forklift)`, Ann is given a van that needs driving.
   A note after a `#` is refused for this reason. Should this one be?
2. If a `volunteer` line with no blank line above it is deleted, the person above gets its
   `skills: driving`, and then the van. README.md warns of this.

**Someone is put in two places at once.** Ann is given Tue van, `2027-03-09 13:00-16:00`, although
she's on Tue pantry at that time, if:

3. The pantry's time is typed as `1:00-4:00`, which is read as 1 to 4 at night, or its year is typed
   as 2026. Nobody trades the pantry, so its time isn't printed for anyone to spot the slip. Should
   a time at night, or a date far from all the others, get a warning?
4. The pantry is left out of her `works`. README.md warns of this.

**With `--short-names`, someone follows another person's arrow.** Sam Price moves to the van as
`Sam P.`, and Sam Patel may take that for himself, if:

5. He's in the file as `Sam Patel (van driver)` or `Sam Patel Jr`, so that his own entry is `Sam d.`
   or `Sam J.` README.md gives those forms, but not this result. Should it count as a clash?
6. He works the shift that Sam Price gives up, and offers nothing. It's an open question in NOTES.md.

**Something private goes on the wall.**

7. With `--short-names`, `Okafor, Amara` is `Okafor, A.`, and Sam Patel and Sam Price are both shown
   in full, although that does get a message. Both are in README.md.
8. Without it, `volunteer: Ann Smith # off sick until March` is shown whole, since a name may have
   a `#`.

**The coordinator's file is lost.**

9. `cat week.txt | tmp/main -o week.txt` replaces it with the notice, as NOTES.md says.

**A trade that would have worked is missed.**

10. `skills: drivng` is accepted, and its owner is told that the van needs driving (NOTES.md).
11. Someone with two offers can't trade one for a shift at the same time (README.md's rule 2).

## 2027-01-09, second review, of a23c4c6
One bug: a printed notice can lose its whole panel. I found none in who trades what. The code hasn't
changed since the review above, so its bug still stands.

### What I tried
All of it was on the built program.
- 3,000 random rosters of 15 to 120 volunteers, against a solver that I wrote from README.md and
  NOTES.md. Each plan matched it on all four preferences: people moved, shifts traded, short shifts
  filled and places left empty. It did so again with the file's sections and lines shuffled.
- The tickets' "byte for byte" promises. Those rosters gave the same notice and text as a build from
  before short names, and the 1,000 with no `when` or `works` as a build from before times.
- Every Unicode character in a name, with and without `--short-names`. Each was refused as a mistake
  or gave well-formed SVG. I also looked at a notice with Hebrew, Arabic and markup in its names.
- The weekday shown for 3,036 dates, from the year 1 to 9999.
- Closed streams, file names that aren't UTF-8, odd paths back to the input, and 60 saves at once.
- One ring and one chain of 10,000 people, and people with up to 50 offers. The slowest took 8 s.
- Printing the notice, and running again after a small change to the file.

### Bug: printed on A4 or Letter, the notice has no unmet requests
Print README.md's own example from Chromium, with the default settings:

    tmp/main examples/march.txt -o tmp/march.svg
    chromium --headless --no-sandbox --print-to-pdf=tmp/march.pdf tmp/march.svg

- **The right answer:** the sheet has the panel, which tells Ben and Priya that they keep Mon van and
  Mon sorting, and should still come. SPEC.md asks for that panel, rule 6 in NOTES.md says that the
  notice shows me why my request is unmet, and the last ticket says that it hangs in the hall.
- **What it did:** one upright page, with the title and all six rings and chains, and none of the
  panel. Ben and Priya aren't on it anywhere. The cut falls at the right edge of the cards, so the
  sheet looks finished. A notice for 40 volunteers lost its panel too, on both of its pages.

The saved file is whole on a screen. It also prints in full on A3, in landscape, or at 70%, but
nothing tells the coordinator to choose those. I only tried Chromium's printing to PDF, and not its
print dialog, another browser or a printer.

### For the owner to decide
These follow the rules as they're written, so I don't count them as bugs. I saw each one happen, with
exit code 0 and no message. The numbers go on from the list above.

**Someone isn't told where they stand.**

12. Ben has `works: Tue desk` and `accepts: Sat stall`, but his `offers` line was forgotten. He isn't
    on an arrow, in the panel or in the count, although the stall has room (NOTES.md). Should
    `accepts` with no `offers` get a warning?
13. A notice that's taller than a page is cut wherever the page ends. With 40 volunteers on A4 in
    landscape, the cut ran through two names and three shifts' times.

**Ties are settled by the file's order.** NOTES.md calls that arbitrary.

14. A second run can take back a trade that's already on the wall. I deleted one person whose request
    was wholly unmet, so the old plan was still a best one. In 45 of 299 rosters other people's
    trades changed, and in 20 someone lost theirs. Should README.md warn of that?
15. When three people wanted one vacant place, it went to whoever was listed first, in each order
    that I tried. In a file that's kept in alphabetical order, the same people may lose every week.

**Someone is put in two places at once.**

16. Someone who's entered twice, as `Anne-Marie Roy` and `Anne Marie Roy`, is given two shifts that
    are both on Saturday at 09:00. That also happens if the second has a non-breaking hyphen
    (U+2011), as pasted text may. Should hyphens match each other, as apostrophes do?

**Someone is given a shift that they aren't qualified for.**

17. `skills: lifting ＃ lapsed: first aid, driving` makes Ann a driver. That's the full-width `＃` of a
    Chinese or Japanese keyboard, and rule 8 only covers `#`.

**Something private goes on the wall.**

18. With `--short-names`, `Ali ‘Abbas`, `Ali 'Umar`, `A.Okafor` and `李小龍` are shown whole, as the
    ticket says. Unlike namesakes, they get no message. Should they?

**A trade that would have worked is missed.**

19. `needs: none` is read as a skill, so nobody can join that shift, and the reason is "Tue van needs
    none." README.md's table gives "none" as what a missing `needs` line means.
20. With `skills: driving and lifting`, which is one skill, Ann is refused a van that needs both. The
    reason is "Tue van needs driving and lifting.", in the very words of her own line.
