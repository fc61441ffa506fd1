# Notes

## Open questions
None.

## Rules that must always hold
1. If I give up a shift, it's one that I offered, and I get exactly one in return, which I accepted
   and am qualified for.
2. No shift ends with more people than it has places.
3. A place is left empty only if its shift stays at or above its minimum.
4. If somebody else's ring or chain falls through, mine still keeps those rules.
5. No other plan within the rules moves more people.
6. The notice shows me whose place I take, or else why my request is unmet, and nothing covers it.
7. In a file with a blank line between sections, commenting out or deleting any one `volunteer` or
   `shift` line never gives its lines to another.
8. Nothing that the coordinator writes after a `#` or `＃` ever counts as someone's skill.
9. A refused file never changes the saved notice.
10. No shift that I'm given overlaps another that I have, whichever rings and chains go ahead.
11. Every reason that I'm given is true, and every time on the notice is its own shift's, with
    nothing covering it.
12. `--short-names` never changes who trades what, or why a request is unmet.
13. Without `--short-names`, every name is shown in full, and the option's rules change no byte of
    the notice or the text.
14. Everything on the notice lies within the printed sheet's width.
15. `--short-names` never shortens a name to one that could be another listed volunteer's, even if
    they offer nothing. After the same first word, initials tell two people apart only if they're
    different letters of the same alphabet, in the same case.

## Other rules
- A volunteer may offer several shifts, but has one list of replacements, and any of those may
  replace any offer.
- A shift that's already below its minimum may trade one for one, since that leaves no place empty.
  It may also gain people, but it never ends with fewer than it had.
- Someone's present shifts may overlap each other, since that's a reason to swap.
- A replacement that wasn't received gets the first reason that applies: missing skills, a present
  shift that rules it out, an alternative that was received, and then that it's full or that nobody
  can be spared. A present shift is named even if it was traded away, and if several rule it out,
  the one that's named is the first among the file's shifts.
- An alternative is said to overlap the one that was received if it does, and is otherwise called an
  alternative to it.
- A time is shown as `Tue 9 Mar, 09:00-12:30`. It's under the name in every box of a ring or chain.
  In the text, it's in brackets after the shift that someone takes, and nowhere else.
- A skill that no shift needs is accepted, since people may list more than is needed. So a
  misspelled skill is another skill, and its owner is told that they lack the real one.
- Among plans that move equally many people, it trades the most shifts, then fills the most places
  on shifts that are below their minimum, and then leaves the fewest places empty.
- The order of `accepts` isn't a preference, and any remaining tie is settled arbitrarily. The same
  file always gives the same notice.
- The shortest rings are separated out first, so that fewer people depend on each other. For
  someone who trades several shifts, that decides which replaces which, and they're never in one
  ring or chain twice.
- Rings are numbered before chains, the longest first. The notice puts each where it first fits.
- Someone who trades only some of their offers is both on an arrow and in the panel.
- A volunteer with no offer isn't in the notice's count, but is among the people on the shifts that
  they work. One with an offer and no replacement is listed as unmet.
- The messages about people who accept shifts but offer none are in the file's order, and have full
  names even with `--short-names`. They come before any about short names.
- In `skills` and `needs`, a bracket is only closed by one of its own kind, later on the same line.
  One that's never closed is fine if no comma follows it. A `＃` never begins a comment.
- Skills are only asked of people who join a shift, and not of those who stay on it.
- A list's key may be repeated to add to the list. An item that's listed twice counts once.
- The file is refused at its first mistake, such as an unknown shift, a name that's used twice, a
  comma in a shift's name, a control character, a shift that one person accepts and also works or
  offers, or more people working or offering a shift than are on it, with each counted once. The
  first is the one on the earliest line, and a mistake in a whole shift or volunteer is on the line
  with its name.
- A `when` line that isn't in the form is refused with an example. The hours 0, 8 and 9 may have
  one digit, but a month, a day or a minute has two. An en dash is only allowed between the times.
- A `when` line's date, start and end are read in that order, and the first fault is reported. So
  `9:00-5:00` is told about the 24-hour clock, and not that it ends before it starts.
- A `when` line that's wrong still means that every shift needs one. One that was cut off from its
  shift doesn't.
- A line isn't blamed for what a later mistake may explain. If `shfit: Mon` is misspelled, that's
  what is reported, and not an earlier `offers: Mon`. That goes for any line that can't be read and
  has the shift's name in it.
- A comment ends a section if it has `shift:` or `volunteer:` straight after its leading `#` marks
  and spaces, whatever follows. A line with nothing visible is blank. A line that's cut off is told
  the first line that ended the section. Under a title, it's only told where it belongs.
- A shift isn't blamed for lacking a `places` or `when` line that was cut off. An offer of a shift
  whose name is commented out is still an unknown shift.
- Lines end with LF or CR LF. Any other line break within a line, even a comment, is a mistake.
- Characters that don't show, such as a zero-width space, are ignored when the file is read and
  names or skills are compared. A name keeps them when it's drawn. Outside a comment, a mark that
  changes the direction of text is refused as a control character.
- With `--short-names`, first words are compared as any names are, so `Sam` and `sam` are the same.
  A name is also kept in full if its short form is another listed volunteer's full name. Someone
  who's typed as `Sam P.` has nothing more to show, so they get no message.
- An initial's alphabet is its Unicode script, so Han and Katakana differ. A letter of no one script,
  such as `ʻ`, shares an alphabet with no other letter. A variant such as the full-width `Ｂ` is the
  same letter as `B`. Letters that have no case, as in Arabic, count as being in the same case.
- Characters that don't show never count as a word or hide a word's first letter. An initial is all
  that a reader sees as one letter, such as `श्री` in `श्रीवास्तव`.
- A skill is shown as it's first typed in a `needs` line, whatever its case or apostrophes in later
  ones.
- Case follows Unicode's default rules, so the Turkish `İlk` and `ilk` are different words.
- A file that lists no shift is refused with no line number, unless one of its lines has a mistake.
  A file with shifts and no offers gives a notice.
- A file that isn't UTF-8 is refused as a whole, before any line is read.
- `-o` never replaces the input, whether that's named or given by `<`. The program can't tell where
  a pipe's text came from, so `cat week.txt | tmp/main -o week.txt` does replace it.
- The notice has a fixed width, and is as tall as it needs to be. A ring that's too large for a
  circle winds in rows.
