# Volunteer Swap Rings

This is a command for whoever coordinates a food bank's volunteers. Two volunteers often can't swap
shifts, although three or four could trade in a circle. You list the shifts, who would give one up,
and what they'd take instead. The program finds the trades that move as many of those people as
possible, and draws them on a notice that you can print.

In a **ring**, everyone takes the next person's place. A **chain** ends at a vacant place, and
leaves one empty on a shift that can spare someone. On the notice, each arrow has a name on it, and
points to the place that this person takes. A side panel lists the requests that remain unmet, and
says why.

Before you put a notice up, read [the limits](#limits-that-a-coordinator-has-to-know).

## A first run

Run `stet build` once, in this folder, to make the program `tmp/main`. This file is
examples/week.txt:

```text
# A line that begins with # is a comment.
title: Swaps for next week

shift: Mon sorting
  when: 2027-03-08 09:00-12:00
  places: 4
  minimum: 3

shift: Tue van
  when: 2027-03-09 09:00-12:30
  places: 2
  needs: driving

shift: Wed desk
  when: 2027-03-10 13:00-16:00
  places: 2

volunteer: Amara Okafor
  skills: driving, lifting
  offers: Mon sorting
  accepts: Tue van

volunteer: Ben Cole
  offers: Tue van
  accepts: Wed desk

volunteer: Rosa Smith
  offers: Wed desk
  accepts: Mon sorting

volunteer: Dev Patel
  works: Wed desk
  offers: Mon sorting
  accepts: Tue van
```

This command prints its trades as sentences:

```sh
tmp/main examples/week.txt --text
```

```output
Swaps for next week
3 of 4 volunteers can move, in 1 ring.

Ring 1
  Amara Okafor gives up Mon sorting and takes Ben Cole's place on Tue van (Tue 9 Mar, 09:00-12:30).
  Ben Cole gives up Tue van and takes Rosa Smith's place on Wed desk (Wed 10 Mar, 13:00-16:00).
  Rosa Smith gives up Wed desk and takes Amara Okafor's place on Mon sorting (Mon 8 Mar, 09:00-12:00).

Unmet requests
  Dev Patel keeps Mon sorting.
    Tue van needs driving.
```

To draw the same trades, leave out `--text`. This saves the notice as an SVG picture, which any
browser opens:

    tmp/main examples/week.txt -o tmp/week.svg

Add `--short-names` to either command to show Amara Okafor as Amara O. There's a larger file to try
in examples/march.txt.

To print the notice, open it in Chromium, and use the default settings. Its full width fits A4 or
Letter, either way round, and the words are larger in landscape.

With no file the program reads standard input, and with no `-o` it prints. It exits with 1 for a
mistake in the file, 2 for a wrong option or a file that can't be read, and 3 if it can't write the
output. After a mistake, the file that `-o` names is as it was. It's a wrong option for `-o` to name
the input, even through a link or `<`.

## The coordinator's file

The file may have one `title` line, and has to list at least one shift. Each `shift` or `volunteer`
line gives a name, and the lines under it have these keys.

| Key | Meaning | If it's left out |
|-|-|-|
| `when` | the shift's date, start and end | it's required if any other shift has one |
| `places` | the most people that the shift can have | it's required |
| `vacant` | how many of those places are empty now | 0 |
| `minimum` | the fewest people that a chain may leave on it | all its places |
| `needs` | the skills that anyone who joins must have | none |
| `skills` | the volunteer's skills | none |
| `works` | the shifts that they're on now, which may repeat their offers | only their offers |
| `offers` | the shifts that they'd give up | none |
| `accepts` | the shifts that they'd take, each in place of any one offer | none |

Lists have commas between their items. Case and indentation don't matter, and `'`, `‘` and `’` count
as the same, so `O'Brien` and `O’Brien` are one name. Each name is shown as it's typed on its own
`shift` or `volunteer` line. People who aren't trading needn't be listed.

Someone who accepts a shift but offers none isn't on the notice. Their `offers` line may have been
forgotten, so a message on standard error names each of them, although the run still succeeds.

A note needs a comment line of its own. So a `skills` or `needs` line is refused if it has a `#`, a
full-width `＃`, or a comma after a `(` or `[` that hasn't been closed yet. `first aid (level 2)` is
one skill, and a title or a name may have a `#`, as in `Van #2`.

A shift's or a volunteer's lines end at a line with nothing visible on it. They also end at a
commented-out name such as `# volunteer: Ben`, which is any comment with `shift:` or `volunteer:`
straight after its `#` marks and spaces. Other comments end nothing. A line that's left between such
an end and the next name is refused, so to withdraw someone, delete or comment out all of their
lines.

## Times and overlaps

A `when` line has a real date, and two times from 00:00 to 23:59. The end has to be later than the
start, so a shift can't run past midnight. `9:00 – 12:30` is fine too.

The clock has 24 hours. A time from `1:00` to `7:59` is refused, since it may be meant as after noon,
so write `13:00` or `01:00`. `8:00` and `9:00` are always in the morning.

Two shifts overlap if they share any time, but not if one ends just as the other starts. Nobody is
given a shift that overlaps another of theirs, whichever rings and chains go ahead:
1. A replacement is ruled out if it overlaps a shift that the person works and hasn't offered.
2. For someone with two or more offers, it's also ruled out if it overlaps any of those, since a
   swap may fall through. Someone with one offer may take a shift that overlaps it.
3. Of the remaining replacements that they're qualified for, those that overlap, directly or through
   others of them, are alternatives. The person gets one of those at most.

In a file with no times, nothing overlaps.

## Short names

For a notice that hangs in public, `--short-names` shows each volunteer by their first word and an
initial, on the notice or in the text. The initial is from the last of their other words that begins
with a letter, and keeps its case and its accent.

| In the file | Shown as |
|-|-|
| `Amara Okafor` | `Amara O.` |
| `Rosa Maria Smith` | `Rosa S.` |
| `Zoe Hughes-Whitaker` | `Zoe H.` |
| `Sam Patel (driver)` | `Sam P.` |
| `Kofi`, `Joy (van)` | the same, since there's no initial |

The title and the names of shifts and skills are never shortened, even if they have a volunteer's
name in them. Messages about mistakes keep full names.

**Namesakes keep their full names.** If two people have the same first word and each has an initial,
those tell them apart only if they're different letters of the same alphabet, in the same case.

| In the file | Shown as |
|-|-|
| `Luc Evans` and `Luc Émond` | `Luc E.` and `Luc É.` |
| `Sam Patel` and `Sam Price` | in full, since the letter is the same |
| `Anna Bell` and `Anna Волкова` | in full, since the alphabets differ |
| `Maria Ivanova` and `Maria lopez` | in full, since the cases differ |

A message on standard error names each person whose name is kept in full, although the run still
succeeds. To hide those names too, give one of them another first word, as in `Sammy Price`. Every
listed volunteer counts as a possible namesake. One who offers no shift still isn't shown, and gets
no message about a short name.

## Limits that a coordinator has to know

The program gives no message about any of these.

### Who gets a trade
- **Running again after a small change can take back a trade that's already posted.** The program
  doesn't remember its last plan, and may choose another that's just as good.
- **Ties depend on the file's order,** so the same people may lose every week. Change the order of
  the volunteers from one week to the next.
- Rules 2 and 3 about overlaps are cautious on purpose, so they can miss a trade that would have
  worked. Someone who offers Mon van and Wed desk can't take a shift that overlaps Mon van, even in
  exchange for it, although they can if it's their only offer. Someone who accepts 09:00-12:00,
  11:00-14:00 and 13:00-16:00 on one day gets just one of those, although they can get the first and
  the last if they leave out the middle one.

### Skills
- Whatever is between two commas is one skill, so `needs: none` asks for a skill called "none", and
  `driving and lifting` is neither driving nor lifting. A misspelled skill is another skill.
- **A note that isn't refused is read as skills,** even in full-width brackets. Both
  `lifting - lapsed: first aid, driving` and `lifting（lapsed: first aid, driving, forklift）` make
  someone a driver.
- **Keep a blank line above each name.** If a name is deleted with no blank line above it, its
  skills and other lines go to the volunteer or shift above.

### Overlaps that it can't see
- The program only knows of the shifts in someone's `works` and `offers`.
- Two spellings of a name are two people, as with `Anne-Marie Roy` and `Anne Marie Roy`, or with
  another kind of hyphen. So that person can be given two shifts at the same time.
- A wrong year hides an overlap too, and the notice doesn't show years.

### What goes on the wall
- **A `#` note after a name is part of the name,** so `Ann Smith # off sick` goes on the notice.
- Even with `--short-names`, a name with no initial is shown whole, such as `A.Okafor`, `Ali ‘Abbas`
  or `李小龍`.
- The program can't know which word is a surname, so one that's written first is shown whole.
  `Sam Patel Jr` is `Sam J.`, and `Sam Patel (van driver)` is `Sam d.` Either may then take Sam
  Price's `Sam P.` for himself.
- Only the namesakes that are described above are caught. The first words `Ian` and `lan` aren't,
  and nor is one first word that's typed in two alphabets, or a namesake who isn't in the file.

### Printing and saving
- A tall notice runs on to more sheets, so put them all up. A sheet's end may cut through a line,
  which then goes on at the top of the next sheet.
- The program can't tell where a pipe's text came from, so `cat week.txt | tmp/main -o week.txt`
  replaces your file with the notice.

## How sure it is

**These rules are checked on every run,** before anything is written. The checks are proved to hold
the plan to them, and no plan can skip them. If the solver broke one, the program would stop.
- Whoever gives up a shift offered it, and receives exactly one that they accepted and are
  qualified for. Nobody gives up or receives the same shift twice.
- Nobody receives a shift that's ruled out for them, or two that are alternatives.
- Everyone in a ring or chain moves to the shift that the next person leaves, except the last in a
  chain, who takes a vacant place.
- A shift has a vacant place for each chain that ends there, and someone to spare for each that
  starts there.
- No other plan within the rules moves more people, or moves as many and trades more shifts
  (src/ceiling.stet). Those rules include the cautious ones about overlaps.

**These are proved** of any plan that passes those checks:
- No shift ends with more people than places, and none that loses people ends below its minimum.
  That stays true if any of the rings and chains are called off.
- A shift that someone is given never overlaps another that they keep or are given, whichever rings
  and chains go ahead.
- Every offer is either traded or on the list of unmet requests, and never both. The list has no
  shift that wasn't offered, and nobody is on it twice.
- Each person on that list has a reason for every shift that they accepted and didn't receive, and
  for no other.
- Each reason is true once all the swaps are made, and is the first of these that applies:
  - They lack just the skills that are named.
  - It overlaps the shift that's named, which is the first in the file to rule it out.
  - They received the alternative that's named, which is said to overlap it only if it does.
  - The shift is full.
  - It has room, but none of the shifts that they keep can spare anyone.

It's also proved that nothing is saved unless the file was accepted, and that a file in which no
shift was found is refused.

**These are proved** of the step that shortens names:
- It changes nothing but volunteers' names.
- Everyone who offers a shift gets their short name, unless another listed volunteer has that as
  their short or full name, or has the same first word and an initial of another alphabet or case.
  Then they keep their full name.
- If everyone who offers a shift had a differently spelled name, they still do.

**Where the proofs stop.** They begin with the shifts and volunteers as they were read, so they know
nothing of a shift that's left out of `works`, or of a mistyped time or skill. They end before the
plan is put into words and pictures, and they don't say that a run finishes.

**These are only tested:**
- The solver finds a plan that passes the checks, on rosters of up to 10,000 volunteers. Its choice
  among equally good plans (NOTES.md) is compared with trying every plan on small rosters, and its
  rings with a plain search.
- The file is read as described above, its first mistake is the one that's reported, and everyone
  who accepts a shift is either shown or named in a message.
- The text and the notice say what the plan says, and nothing on the notice is covered, cut off or
  too faint. The widths of letters are those of Helvetica or Arial for ASCII, and otherwise
  estimates.
- The whole notice prints from Chromium to PDF. No printer or other browser was tried.
- The right spellings count as one name, and each name has the right short form, letter, alphabet
  and case. `--short-names` shows those names, reports the ones kept in full, and changes no trade
  or reason.
- A failed save leaves the old file, and `-o` refuses to name the input.

To check all of this, run `stet prove --thorough` and then `stet test --thorough --scripts`. Each
module's tests are beside it in src/, those of the whole command are in src/main.tests and
src/command/, and the scripts in test/ run the built program.
