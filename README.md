# Volunteer Swap Rings

Finds shift trades for volunteers who can't swap in pairs. It moves as many willing people as
possible, separates the moves into rings and open chains, and draws them on an SVG notice. Each
arrow has a name on it, and points to the place that this person takes. A side panel lists the
requests that remain unmet, and why.

In a **ring**, everyone takes the next person's place. A **chain** ends at a vacant place, and
leaves one empty on a shift that can spare someone.

## Running it

    stet build                                   # writes tmp/main
    tmp/main examples/march.txt -o tmp/march.svg # saves the notice, which any browser opens
    tmp/main examples/march.txt --text           # prints the same plan as sentences

With no file it reads standard input, and with no `-o` it prints. It exits with 1 for a mistake in
the file, 2 for a wrong option or a file that can't be read, and 3 if it can't write the output.

## The coordinator's file

    # A line that begins with # is a comment.
    title: Swaps for next week

    shift: Mon sorting
      places: 4
      minimum: 3

    shift: Tue van
      places: 2
      vacant: 1
      needs: driving, lifting

    volunteer: Ann
      skills: driving, lifting
      offers: Mon sorting
      accepts: Tue van

| Key | Meaning | If it's left out |
|-|-|-|
| `places` | the most people that the shift can have | it's required |
| `vacant` | how many of those places are empty now | 0 |
| `minimum` | the fewest people that a chain may leave on it | all its places |
| `needs` | the skills that anyone who joins must have | none |
| `skills` | the volunteer's skills | none |
| `offers` | the shifts that they'd give up | none |
| `accepts` | the shifts that they'd take, each in place of any one offer | none |

Lists have commas between their items. Case and indentation don't matter. People who aren't trading
needn't be listed.

## How sure it is

**Checked on every run,** before anything is written. The check is proved to hold the plan to these
rules, and no plan can skip it. If the solver broke one, the program would stop.
- Whoever gives up a shift offered it, and receives exactly one that they accepted and are
  qualified for. Nobody gives up or receives the same shift twice.
- Everyone in a ring or chain moves to the shift that the next person leaves.
- A shift has a vacant place for each chain that ends there, and someone to spare for each that
  starts there.

**Proved:**
- In a plan that passes the check, no shift ends with more people than places, and none that loses
  people ends below its minimum. That stays true if any of the rings and chains are called off.
- Every offer is either traded or on the list of unmet requests, and never both.

**Only tested:**
- That no plan moves more people. It's compared with trying every plan on 3,000 small rosters, and
  with known answers for up to 10,000 volunteers.
- That the solver's plan passes the check, and that the reasons for unmet requests are true.
- Reading the file, and all the wording and drawing, including that each arrow points to the right
  place and nothing overlaps. Text is measured for Helvetica or Arial, and estimated outside ASCII.
