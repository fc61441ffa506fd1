# Notes

## Open questions
None.

## Rules that must always hold
1. If I give up a shift, it's one that I offered, and I get exactly one in return, which I accepted
   and am qualified for.
2. No shift ends with more people than it has places.
3. A place is left empty only if its shift stays at or above its minimum.
4. If somebody else's ring or chain falls through, mine still keeps those rules.
5. No other plan within the rules moves more people.
6. The notice shows me whose place I take, or else a true reason why my request is unmet. Every time
   on it is its own shift's, and nothing covers any of that.
7. Everything on the notice lies within the printed sheet's width.
8. No shift that I'm given overlaps another that I have, whichever rings and chains go ahead.
9. In a file with a blank line between sections, commenting out or deleting any one `volunteer` or
   `shift` line never gives its lines to another.
10. Nothing that the coordinator writes after a `#` or `＃` ever counts as someone's skill.
11. A refused file never changes the saved notice.
12. Every name is shown in full unless `--short-names` is given, and that never changes who trades
    what, or why a request is unmet.
13. `--short-names` never shortens a name to one that could be another listed volunteer's, even if
    they offer nothing. After the same first word, initials tell two people apart only if they're
    different letters of the same alphabet, in the same case.

## Other rules

### Choosing the trades
- Among plans that move equally many people, it trades the most shifts, then fills the most places
  on shifts that are below their minimum, and then leaves the fewest places empty. The order of
  `accepts` isn't a preference. The same file always gives the same notice.
- A shift that's already below its minimum may trade one for one or gain people, but it never ends
  with fewer than it had.
- Someone's present shifts may overlap each other, since that's a reason to swap.
- The shortest rings are separated out first, so that fewer people depend on each other. For
  someone who trades several shifts, that decides which replaces which, and they're never in one
  ring or chain twice.

### The notice and the text
- Rings are numbered before chains, the longest first. The notice puts each where it first fits. It
  has a fixed width, and a ring that's too large for a circle winds in rows.
- A time is shown as `Tue 9 Mar, 09:00-12:30`. It's under the name in every box of a ring or chain.
  In the text, it's only after the shift that someone takes.
- A volunteer with no offer isn't in the notice's count. A file with no offers gives a notice too.
- A present shift that rules out a replacement is named as the reason even if it was traded away.
- A skill is shown as it's first typed in a `needs` line.

### Reading the file
- A list's key may be repeated to add to the list. An item that's listed twice counts once.
- In `skills` and `needs`, a bracket is only closed by one of its own kind, later on the same line.
  A `＃` never begins a comment.
- In a `when` line, a month, a day or a minute has two digits, and the hour 0 may have one. An en
  dash is only allowed between the times.
- Lines end with LF or CR LF. Any other line break within a line, even a comment, is a mistake.
- Characters that don't show, such as a zero-width space, are ignored when the file is read and when
  names are compared or shortened. A name keeps them when it's drawn. Outside a comment, a mark that
  changes the direction of text is refused as a control character.
- Case follows Unicode's default rules, so the Turkish `İlk` and `ilk` are different words.

### Mistakes and warnings
- Mistakes include an unknown shift, a name that's used twice, a comma in a shift's name, a control
  character, a shift that one person accepts and also works or offers, and more people working or
  offering a shift than are on it, with each counted once.
- Just the mistake on the earliest line is reported, and one in a whole shift or volunteer is on the
  line with its name. Having no shifts comes after all of those, and has no line number. A file that
  isn't UTF-8 is refused before any line is read.
- A line isn't blamed for what a later mistake may explain. If a line that can't be read has a
  shift's name in it, as `shfit: Mon` does, that's reported, and not an earlier `offers: Mon`. Nor
  is a shift blamed for lacking a `places` or `when` line that was cut off.
- A line that's cut off is told the first line that ended its section. Under a title, it's only told
  where it belongs.
- A `when` line's date, start and end are read in that order, and the first fault is reported. So
  `9:00-5:00` is told about the 24-hour clock, with both forms of 5:00, and not that it ends before
  it starts. Any other fault is refused with an example.
- A `when` line that's wrong still means that every shift needs one. One that was cut off from its
  shift doesn't.
- The messages about people who accept shifts but offer none are in the file's order, and have full
  names even with `--short-names`. They come before any about short names.

### Short names
- An initial is all that a reader sees as one letter, such as `श्री` in `श्रीवास्तव`.
- An initial's alphabet is its Unicode script, so Han and Katakana differ. A letter of no one script,
  such as `ʻ`, shares an alphabet with no other letter. Letters that have no case, as in Arabic,
  count as being in the same case.
- First words are compared as any names are, so `Sam` and `sam` are the same.
- A variant such as the full-width `Ｂ` is the same initial as `B`. In a first word, a variant only
  matches if the initials are the same letter too. So `Ｓam Patel` is a namesake of `Sam Price`, but
  not of `Sam Петров`.
- Someone who's typed as `Sam P.` has nothing more to show, so they get no message.
