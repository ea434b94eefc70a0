# Reviews

## 2027-01-06, at df46f91
One small bug. No panic, lost save or wrong score was seen.

### Bug: `towers` says that the club lacks people for a tower that it can easily build
With `--seed 1`:

    towers
    swap marina jana
    swap laia amadeu
    towers

- **What it did.** The first `towers` gives the 3 de 6 a chance of 99%. The second, with the very same
  members, says `3 de 6  100  13  40  needs more or stronger people`. It still says so after the player
  has moved on to something else, such as a `feast`, and the round's list at the `festival` leaves the
  tower out without a word.
- **The right answer** is that the player's own lineup is unsafe. Nobody new or stronger is needed:
  `replan` brings the chance straight back. Keeping the swaps is right (rule 10), but the reason given is
  false, and it sends the player to spend Sundays on `invite`, `flat` or `train`. Only the tower's own
  blackboard page gives the real reason.

### For the owner to decide
1. **Moving the dream can cost it people for good, with no warning and no way back.** This is the open
   question in NOTES.md. With `--seed 1`, type `dream 3 9 15`, then `dream 5` (a slip for `dream 15`),
   then `dream 15`. Laia, Bilal and Amadeu are gone, though all three are members who can be counted on in
   both years: they'd only be too young for their places in year 5. Putting it off does the same:
   `dream 3 6 1` and then `dream 5` loses Marina, the enxaneta. They're named, and `cast` puts them back
   one by one, but the message doesn't say which places they had. The ticket only drops those who can't
   be counted on. Should such a move be refused?
2. **The planner can miss a safe lineup,** as README.md allows, and then `towers` again says "needs more
   or stronger people". It was seen only for the 2 de 9, in 29 of 960 club-years, and the lineups that it
   missed had under a 1% chance. So the harm is only that the tower can't be rehearsed as it's proposed.
   With `--seed 4`, type `feast` three times in each of years 1 to 4, and `invite` Àlex, Sara, Tània and
   Rosa in turn, ending years 1 to 3 with `festival` and `home`. `plan 2 9` then puts Quim under 369 kg
   when he's good for 189, and `replan` is no way out. Yet it passes the safety check after swapping
   Quim and Damià, Àlex and Ricard, Àlex and Tomàs, Quim and Glòria, Núria and Àlex, Quim and Lluís,
   Quim and Rosa, Quim and Maite, and Laia and Jofre.
3. **A newcomer can take the name of someone who leaves in the same winter's news,** as NOTES.md allows.
   It happened 47 times in 160 games. One page said that Bruna "will make do with the pinya", then "New at
   practice: Bruna", and then "The dream has lost Bruna". From then on `cast bruna 17` means a stranger.

### What was tried
- 264 games of thirty years through the built program, by players who take advice, invite everyone or
  scheme at random, and who mostly swap, cast and move the dream as well. None panicked, printed a line
  over 80 columns, or took over 0.2 s for a command, with up to 66 members. No advice was refused.
- Each move of the dream in those games, earlier and later, on festival day too: nobody gained a place,
  the right members were lost, the sentence named them in order, and `club` and `loads` didn't change.
- Nobody drifted away unwarned in 160 games. In 60 games of twenty years, no chance in `towers` dropped
  through planning, rehearsing, training, feasting or inviting.
- 16 whole games, quit and resumed at random lines, even in mid-climb, matched unbroken ones exactly.
- Saves that were empty, cut short, a folder, deleted in play, shared by two runs, or reached through a
  link, even a dangling one.
- Years, places and seeds at the limits of 64 bits, CR LF, tabs, invalid UTF-8, a lone accent for a name,
  no last newline, and the game piped into itself.
