# Reviews

## 2027-01-06, at a7c0d79
A second look at the same code, where the review below didn't go. One small bug. No panic or lost save
was seen.

### Bug: `advice` and `pairs` promise 23 years to a pair that the game knows will part in year 3
With `--seed 887`:

    lunch ramon jordi
    advice
    pair blanca ariadna
    feast
    festival
    home
    pairs
    festival
    home

- **What it did.** Remei says "Blanca will be the right weight for Ariadna for 23 years. Start them now."
  Once the Sunday is spent, `pair` says that Blanca "will be too heavy for it in year 3". In year 2
  `pairs` still gives them 23 "good years ahead", and that very winter parts them, with a trust of 24.
  Neither had a growth spurt.
- **The right answer** is that this pair has two years, as `pair` says, or that its good years only begin
  in year 8, and that it would have to be formed again. None of the 23 comes while they're a pair.
  Planning pairs decades ahead is the heart of the game, and `who blanca` puts Ariadna first too.
- It's rare: 4 of the 1,544 pairs that Remei advised in the first three years of 1,500 games.

### For the owner to decide
1. **A scheme can take someone off the blackboard without a word, and they may then leave for good.**
   NOTES.md lets the game improve a lineup that has no swap in it. With `--seed 47`, end two years with
   `festival` and `home`. Salva is named as restless, and `plan 3 6` shows that he has a place, as a terç.
   Then type `feast`, `festival`, `build`, `go`, `down` and `home`. The feast's answer speaks only of the
   pinya, but Salva is out and Eva is in, and he leaves that winter "with no place in the tower". Without
   the feast he climbs, and stays. In 400 games of six years, with a feast each year, it dropped a
   restless member 37 times, and 22 of them left. Should the game say who's in and who's out?
2. **The ending can be missed, and never seen again.** On a terminal, press Ctrl-C while the last tower
   of year 30 is coming down. The game resumes with only "Welcome back" and "[The end]". The album is
   whole, but no command shows the verdict, the festivals won or the points in all.
3. **`future` counts students who'll be away.** With `--seed 7`, type `festival`, `home` and `future 3`.
   Pilar has just left for three years, yet she's one of the three quints, unmarked, on a page that says
   that a 3 de 9 needs three. `cast` refuses her for that year.
4. **Remei advises `peace` in year 30,** when no winter is left for a revenge, so the Sunday buys nothing.
   With `--seed 1`, end 28 years with `festival` and `home`, and then type `flat nil`, `flat rita`,
   `festival`, `home`, `lunch joan ona` and `advice`.

### What was tried
- 150 games of thirty years, by players who take advice or poach every year, comparing `advice`, `pair`,
  `who`, `future` and the winter's news. Of the 100 who took advice, 88 brought down nine storeys. Over
  8,900 attempts, successes were within five points of the chance shown, in each band of ten from 20% up.
- The largest club: 12 games of inviting everyone and rotating the places, which reached 134 to 156
  members. No two members shared a name, no line was over 78 columns, and no command took over 0.3 s.
- Rain, which README.md's promise about chances leaves out. Chalking up the towers on offer lowered a
  chance on one of 500 wet days, by one point.
- Saves from the builds of six earlier commits, in formats 2 to 5, at 32 points of a game each, with
  swaps, in mid-climb and after the end. All resumed with the same `club`, `loads` and `pairs`.
- 150 runs killed at random moments, and a save that couldn't be written for its size. The file always
  survived, and nothing was left beside it. A missing folder, `-` and an empty name are refused plainly.
- A real terminal, with its pauses, with and without NO_COLOR.
- Not tried: a forged save.

## 2027-01-06, at df46f91
One small bug. No panic, lost save or wrong score was seen.

### Bug: `towers` says that the club lacks people for a tower that it can easily build
With `--seed 1`:

    towers
    swap marina jana
    swap laia amadeu
    towers

- **What it did.** The first `towers` gives the 3 de 6 a chance of 99%. The second, with the very same
  members, says `3 de 6  100  13  40  needs more or stronger people`. It still says so after the player
  has moved on to something else, such as a `feast`, and the round's list at the `festival` leaves the
  tower out without a word.
- **The right answer** is that the player's own lineup is unsafe. Nobody new or stronger is needed:
  `replan` brings the chance straight back. Keeping the swaps is right (rule 10), but the reason given is
  false, and it sends the player to spend Sundays on `invite`, `flat` or `train`. Only the tower's own
  blackboard page gives the real reason.

### For the owner to decide
1. **Moving the dream can cost it people for good, with no warning and no way back.** This is the open
   question in NOTES.md. With `--seed 1`, type `dream 3 9 15`, then `dream 5` (a slip for `dream 15`),
   then `dream 15`. Laia, Bilal and Amadeu are gone, though all three are members who can be counted on in
   both years: they'd only be too young for their places in year 5. Putting it off does the same:
   `dream 3 6 1` and then `dream 5` loses Marina, the enxaneta. They're named, and `cast` puts them back
   one by one, but the message doesn't say which places they had. The ticket only drops those who can't
   be counted on. Should such a move be refused?
2. **The planner can miss a safe lineup,** as README.md allows, and then `towers` again says "needs more
   or stronger people". It was seen only for the 2 de 9, in 29 of 960 club-years, and the lineups that it
   missed had under a 1% chance. So the harm is only that the tower can't be rehearsed as it's proposed.
   With `--seed 4`, type `feast` three times in each of years 1 to 4, and `invite` Àlex, Sara, Tània and
   Rosa in turn, ending years 1 to 3 with `festival` and `home`. `plan 2 9` then puts Quim under 369 kg
   when he's good for 189, and `replan` is no way out. Yet it passes the safety check after swapping
   Quim and Damià, Àlex and Ricard, Àlex and Tomàs, Quim and Glòria, Núria and Àlex, Quim and Lluís,
   Quim and Rosa, Quim and Maite, and Laia and Jofre.
3. **A newcomer can take the name of someone who leaves in the same winter's news,** as NOTES.md allows.
   It happened 47 times in 160 games. One page said that Bruna "will make do with the pinya", then "New at
   practice: Bruna", and then "The dream has lost Bruna". From then on `cast bruna 17` means a stranger.

### What was tried
- 264 games of thirty years through the built program, by players who take advice, invite everyone or
  scheme at random, and who mostly swap, cast and move the dream as well. None panicked, printed a line
  over 80 columns, or took over 0.2 s for a command, with up to 66 members. No advice was refused.
- Each move of the dream in those games, earlier and later, on festival day too: nobody gained a place,
  the right members were lost, the sentence named them in order, and `club` and `loads` didn't change.
- Nobody drifted away unwarned in 160 games. In 60 games of twenty years, no chance in `towers` dropped
  through planning, rehearsing, training, feasting or inviting.
- 16 whole games, quit and resumed at random lines, even in mid-climb, matched unbroken ones exactly.
- Saves that were empty, cut short, a folder, deleted in play, shared by two runs, or reached through a
  link, even a dangling one.
- Years, places and seeds at the limits of 64 bits, CR LF, tabs, invalid UTF-8, a lone accent for a name,
  no last newline, and the game piped into itself.
