# Volunteer Swap Rings

Finds shift trades for volunteers who can't swap in pairs. It moves as many willing people as
possible, separates the moves into rings and open chains, and draws them on an SVG notice. Each
arrow has a name on it, and points to the place that this person takes. A side panel lists the
requests that remain unmet, and why.

In a **ring**, everyone takes the next person's place. A **chain** ends at a vacant place, and
leaves one empty on a shift that can spare someone.

## Running it

    stet build                                   # writes tmp/main
    tmp/main examples/march.txt -o tmp/march.svg # saves the notice, which any browser opens
    tmp/main examples/march.txt --text           # prints the same plan as sentences
    tmp/main examples/march.txt --short-names    # shows Amara Okafor as Amara O.

With no file it reads standard input, and with no `-o` it prints. It exits with 1 for a mistake in
the file, 2 for a wrong option or a file that can't be read, and 3 if it can't write the output.
A file that lists no shifts is a mistake. After a mistake, the file that `-o` names is as it was.

## Printing the notice

Open the saved notice in Chromium, and print it with the default settings. Its full width fits A4 or
Letter, either way round, and the words are larger in landscape. A tall notice runs on to more
sheets, so put them all up. **A sheet's end may cut through a line,** which then goes on at the top
of the next sheet. Other browsers haven't been tried.

## The coordinator's file

    # A line that begins with # is a comment.
    title: Swaps for next week

    shift: Mon sorting
      when: 2027-03-08 09:00-12:00
      places: 4
      minimum: 3

    shift: Tue van
      when: 2027-03-09 09:00-12:30
      places: 2
      vacant: 1
      needs: driving, lifting

    shift: Tue desk
      when: 2027-03-09 12:30-16:00
      places: 2

    volunteer: Ann
      skills: driving, lifting
      works: Mon sorting, Tue desk
      offers: Mon sorting
      accepts: Tue van

| Key | Meaning | If it's left out |
|-|-|-|
| `when` | the shift's date, start and end | it's required if any other shift has one |
| `places` | the most people that the shift can have | it's required |
| `vacant` | how many of those places are empty now | 0 |
| `minimum` | the fewest people that a chain may leave on it | all its places |
| `needs` | the skills that anyone who joins must have | none |
| `skills` | the volunteer's skills | none |
| `works` | the shifts that they're on now, which may repeat their offers | only their offers |
| `offers` | the shifts that they'd give up | none |
| `accepts` | the shifts that they'd take, each in place of any one offer | none |

Lists have commas between their items. Case and indentation don't matter, and `'`, `‘` and `’` count
as the same, so `O'Brien` and `O’Brien` are one name. Each name is shown as it's typed on its own
`shift` or `volunteer` line. People who aren't trading needn't be listed.

Someone who accepts a shift but offers none isn't on the notice. Their `offers` line may have been
forgotten, so a message on standard error names each of them, although the run still succeeds.

A note needs a comment line of its own. So a `skills` or `needs` line is refused if it has a `#`, a
full-width `＃`, or a comma after a `(` or `[` that hasn't been closed yet. `first aid (level 2)` is
one skill, and a title or a name may have a `#`, as in `Van #2`. **Any other note on those lines is
read as skills,** so `skills: lifting - lapsed: first aid, driving` makes someone a driver.

A shift's or a volunteer's lines end at a blank line, and at a commented-out name such as
`# volunteer: Ben`. Other comments end nothing. A line that's left between such an end and the next
name is refused, so to withdraw someone, delete or comment out all of their lines. **Keep a blank
line above each name.** If a name is deleted with no blank line above it, the program can't tell,
and its lines go to the shift or volunteer above.

## Times and overlaps

A `when` line has a real date, and two times from 00:00 to 23:59. The end has to be later than the
start, so a shift can't run past midnight. `9:00 – 12:30` is fine too.

The clock has 24 hours. A time from `1:00` to `7:59` is refused, since it may be meant as after noon,
so write `13:00` or `01:00`. `8:00` and `9:00` are always in the morning.

Two shifts overlap if they share any time, but not if one ends just as the other starts. Nobody is
given a shift that overlaps another of theirs, whichever rings and chains go ahead:
1. A replacement is ruled out if it overlaps a shift that the person works and hasn't offered.
2. For someone with two or more offers, it's also ruled out if it overlaps any of those, since a
   swap may fall through. Someone with one offer may take a shift that overlaps it.
3. Of the remaining replacements that they're qualified for, those that overlap, directly or through
   others of them, are alternatives. The person gets one of those at most.

**Rules 2 and 3 are cautious on purpose,** so they can miss a trade that would have worked.
- Someone who offers Mon van and Wed desk can't take a shift that overlaps Mon van, even in exchange
  for it. They can if it's their only offer.
- Someone who accepts 09:00-12:00, 11:00-14:00 and 13:00-16:00 on one day gets just one of those,
  although the first and the last don't overlap. They can get both if they leave out the middle one.

The program only knows of the shifts in someone's `works` and `offers`, and in a file with no times,
nothing overlaps.

## Short names

For a notice that hangs in public, `--short-names` shows each volunteer by their first word and an
initial, on the notice or in the text. The initial is from the last of their other words that begins
with a letter, and keeps its case and its accent.

| In the file | Shown as |
|-|-|
| `Amara Okafor` | `Amara O.` |
| `Rosa Maria Smith` | `Rosa S.` |
| `Zoe Hughes-Whitaker` | `Zoe H.` |
| `Sam Patel (driver)` | `Sam P.` |
| `Kofi`, `Joy (van)` | the same, since there's no initial |

The title and the names of shifts and skills are never shortened, even if they have a volunteer's
name in them. Messages about mistakes keep full names.

**The program can't know which word is a surname.** `Sam Patel Jr` is `Sam J.`, and
`Sam Patel (van driver)` is `Sam d.` If a surname is written first, it's shown whole.

**Namesakes keep their full names.** If two people have the same first word and each has an initial,
those tell them apart only if they're different letters of the same alphabet, in the same case.

| In the file | Shown as |
|-|-|
| `Luc Evans` and `Luc Émond` | `Luc E.` and `Luc É.` |
| `Sam Patel` and `Sam Price` | in full, since the letter is the same |
| `Anna Bell` and `Anna Волкова` | in full, since the alphabets differ |
| `Maria Ivanova` and `Maria lopez` | in full, since the cases differ |

A message on standard error names each person whose name is kept in full, although the run still
succeeds. To hide those names too, give one of them another first word, as in `Sammy Price`. Every
listed volunteer counts as a possible namesake. One who offers no shift still isn't shown, and gets
no message about a short name.

**Other look-alikes aren't caught,** such as the first words `Ian` and `lan`, or one first word that's
typed in two alphabets. Nor is a namesake who isn't in the file.

## How sure it is

**Checked on every run,** before anything is written. The checks are proved to hold the plan to
these rules, and no plan can skip them. If the solver broke one, the program would stop.
- Whoever gives up a shift offered it, and receives exactly one that they accepted and are
  qualified for. Nobody gives up or receives the same shift twice.
- Nobody receives a shift that's ruled out for them, or two that are alternatives.
- Everyone in a ring or chain moves to the shift that the next person leaves, except the last in a
  chain, who takes a vacant place.
- A shift has a vacant place for each chain that ends there, and someone to spare for each that
  starts there.
- No other plan within the rules moves more people, or moves as many and trades more shifts
  (src/ceiling.stet). Those rules include the cautious ones about overlaps.

**Proved,** of any plan that passes those checks:
- No shift ends with more people than places, and none that loses people ends below its minimum.
  That stays true if any of the rings and chains are called off.
- A shift that someone is given never overlaps another that they keep or are given, whichever rings
  and chains go ahead.
- Every offer is either traded or on the list of unmet requests, and never both. The list has no
  shift that wasn't offered, and nobody is on it twice.
- Each person on that list has a reason for every shift that they accepted and didn't receive, and
  for no other.
- Each reason is true once all the swaps are made, and is the first of these that applies:
  - They lack just the skills that are named.
  - It overlaps the shift that's named, which is the first in the file to rule it out.
  - They received the alternative that's named, which is said to overlap it only if it does.
  - The shift is full.
  - It has room, but none of the shifts that they keep can spare anyone.

It's also proved that nothing is saved unless the file was accepted, and that a file in which no
shift was found is refused.

**Proved,** of the step that shortens names:
- It changes nothing but volunteers' names.
- Everyone who offers a shift gets their short name, unless another listed volunteer has that as
  their short or full name, or has the same first word and an initial of another alphabet or case.
  Then they keep their full name.
- If everyone who offers a shift had a differently spelled name, they still do.

**Where the proofs stop.** They begin with the shifts and volunteers as they were read, so they know
nothing of a shift that's left out of `works`, or of a mistyped time or skill. They end before the
plan is put into words and pictures, and they don't say that a run finishes.

**Only tested:**
- That the solver's plan passes the checks, so that the program doesn't stop. That's tried on random
  months of up to 300 volunteers with up to 5 offers each, and on rosters of 10,000 with known
  answers, including vacant places, spare people, skills, second offers and times.
- The choice among equally good plans (NOTES.md). It's compared with trying every plan, on 3,000
  small rosters, on 5,000 with times, and on months that are made of 40 small teams. Taking the
  shortest rings first is compared with a plain search, also for people who trade several shifts.
- Reading the file, including its dates and times. Rosters that are written out read back the same,
  and for each pair of 27 faulty passages, or 32 with times, the earlier mistake is the one that's
  reported. A zero-width character anywhere in a file changes nothing, and no kind of line break
  hides a line. With blank lines between sections, taking out any one name gets the file refused if
  that leaves lines behind. Wherever a `#` is typed, nothing after it is read as a skill. Every list
  of up to five letters, commas, brackets and `＃` is refused or read as described above. So is every
  pair of hours, with one digit or two. Each kind of apostrophe matches the others.
- The notice. Tests read the finished SVG as a volunteer would, going by where things are on the
  page. They follow each arrow from box to box through its name, read each box's time and every line
  of the panel, and look for anything that's covered, cut off or too faint. They take the widths of
  letters from the program, whose ASCII widths are those of Helvetica or Arial, and whose others are
  estimates.
- Printing. Chromium prints short and tall notices to PDF, on A4 and Letter either way round, and
  each has to fill its sheets' width and be there from top to bottom. No printer was tried.
- The plain text, whose trades, times and reasons are compared with the plan line by line.
- That everyone who accepts a shift is either shown or named in a message.
- What a name's short form is, and that `--short-names` puts it on the notice and in the text.
- Which spellings count as one name, which letter, alphabet and case an initial has, and the message
  about names that are kept in full.
- That `--short-names` gives the same trades and reasons, which is tried on 300 random rosters.
- That a failed save leaves the old file, and that `-o` never replaces the input, even through a
  link or `<`. It can't tell where a pipe's text came from, so `cat week.txt | tmp/main -o week.txt`
  does replace it.
