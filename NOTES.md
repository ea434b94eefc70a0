# Notes

## What must always hold
1. Every kilo is carried. Each storey bears exactly the weight of the people above it, and each
   person their true share: what comes down through the feet that are on them.
2. Every wobble is somebody's. A tower only falls through a named person who is seen to wobble.
3. A tower counts fully only once it's safely down, and calling it down before the top is safe.
4. Trust is for life. Nothing that happens takes it away from two people.
5. Nobody comes to harm. No one is put in two places, in a place that's wrong for their age, or
   under far more than they can bear, and a fall costs only nerves and onlookers.
6. Children keep growing, and yet the club can always build something, for all thirty years.
7. A poster leaves nobody out.
8. Somebody's whole first name never means a person with a different name.
9. The points that the player is told each attempt has added come to the day's tally, and a success
   adds just what was offered.
10. The player's swaps stay until the winter, unless they change them, `replan`, or put the dream in
    that tower's place with `plan dream`.
11. Forecasts tell the truth, barring surprises and whatever the player does meanwhile.
    - The dream's weights and trust, and its loads if nobody's missing, are exactly what's found in
      its year.
    - So are the weight and strength that `who` gives for a later year.
    - Every good year that `advice` or `pairs` counts comes before that pair is outgrown.
    - `future` lists no student for a year in which they'll be away.
12. `dream`, in any form, and `cast` change nothing but the dream: nobody, no Sunday, no lineup and
    no luck.
13. Nobody has two places in the dream, or one that's wrong for their age then.
14. Moving the dream never gives anyone a place that they didn't have.
15. No scheme, `towers` or round's list takes a restless member off the blackboard without naming them.
    Its answer ends, on a new line, with "Restless, and no longer in the 3 de 6: Tecla and Mariona." The
    names are in the order that `loads` had them, and a long list wraps like any prose. It leaves out
    anyone who only changes places, or whom a rehearsal, a pair or a climb has given a place this year.
    `plan` and `build` give no such warning.

## Other rules that a player would notice
- Towers are 2 to 4 wide and 5 to 9 high. The top three storeys are always children.
- The top two are 6 to 12 years old, and dosos 7 to 15. Baixos are at least 18, segons 16, terços 13,
  and the rest of the trunk 11.
- In a tower of three, one dos stands on a single column, and the other straddles two. Someone who
  straddles puts half through each foot, and any odd tenth of a kilo through the left.
- Five to nine storeys need a pinya of 30, 40, 70, 150 and 210. The pinya raises what the lowest
  storeys can bear, but takes no weight off them.
- The pinya grows with feasts, invitations, weddings and successes of six storeys or more. It
  shrinks each winter and after a fall, but never below 45.
- Trust runs from 0 to 100, whoever is on top. A joint gains 2 from a rehearsal or a tower that's
  safely down, and 1 from any other attempt. A standing pair gains 12 at once, and 12 a year.
- Each person has at most one standing partner above, and one below. A new one replaces the old.
- `train` adds 6 points to the trunk's strength for their weight, where 100 is ordinary, up to 30. One
  fades each winter, and every forecast allows for that.
- `pair` gives the first year in which the one on top would be too heavy, if both went on climbing:
  when they'd weigh as much as the other does, or as the other can carry.
- A good year is one, from now to 30, in which the one on top is 3 to 16 kg lighter and neither is over
  52. `who` counts them all. `advice` and `pairs` count only those before the year that `pair` gives, and
  Remei chooses her pair by that count.
- Nerves are thrown afresh for each attempt, and are revealed as each person takes their place.
  `steady` removes one person's, once a tower. A fall adds some for the rest of the day, which
  `steady` can't remove.
- Each kind of tower scores once a day, for its best attempt. Once it's safely down, it can't be
  tried again that day, even by `top`. One that's called down earns one more try in that round.
- Once a tower has earned its half, the round's list, the `up:` and `top:` lines and the result give
  only what it adds. The list is in order of full worth, which `towers` and the blackboard give.
- Each tower's lineup is remembered until the winter, once it's been chalked up or listed. The game
  only changes it to make it safe, or likelier on a dry day, and never once it has a swap in it.
  `replan` starts it afresh, for better or worse, and so does each winter.
- In place of a chance, `towers` gives the first of these that applies: "done today", "needs a bigger
  pinya", "your own lineup is unsafe" and "needs more or stronger people". A lineup is the player's own
  after `swap` or `plan dream`, on the blackboard or off it. The round's list leaves all such towers out.
- A dream is for any year from now to 30, and is kept in saves. Its commands are refused whenever `plan`
  is, so it can be put off on its own festival day, between towers.
- In a dream's forecast people grow, training fades, standing pairs gain trust each winter until
  outgrown, and a couple who are courting marry, for 25 of trust.
- Each winter, anyone whom the dream can't count on leaves a vacancy, and nobody moves. The news ends with
  who was lost, from the top down, and then with a reminder if it's the dream's year.
- A dream that's moved is its new year's in every way. One sentence before the page names all whom it has
  lost, from the top down. With no dream, `dream 17` says so whatever the year.
- A vacant place has its storey's usual weight: 23, 28, 38, 49, 57, 65, 73, 82 and 90 kg, from
  enxaneta to baixos.
- The first sketch fills the places from the top. A candidate has no place yet, will be the right age,
  and, unless it's for a baix, will weigh no more than the usual in whole kilos. Of those good for the
  load, to the tenth of a kilo, it takes the one with most trust with whoever stands on them, then the
  lightest. Failing that it takes the strongest whom the safety check would allow, or else nobody.
  Ties go alphabetically, ignoring accents.
- The dream's page names the overloaded, from the top down. It ends with the `pair` that would add
  most to the total trust of its joints, counting any pairs that it breaks, of those that `pair` would
  accept today given a Sunday, even on festival day. Ties go to the first joint listed.
- `cast` gives whoever was there the newcomer's old place, if there was one and their age will suit
  it, and otherwise they drop out. Once the name is understood, it refuses a place that doesn't exist,
  then someone who can't be counted on, then the wrong age. It allows an overload.
- `plan dream` finds its stand-ins without moving the dream's people, or else refuses and names a storey
  that's short. The lineup counts as the player's swaps, even if it's unsafe, and faces the usual safety
  check. After that, `swap` doesn't change the dream, nor `cast` the blackboard.
- Every success gets a poster, and the first of each tower a bigger one. For eight and nine storeys
  that first is the town's: the poster says "never before seen in this town", the album "the first" and
  the ending "first brought down". For five to seven it's the player's: "the first under your whistle",
  "your first" and "which you first brought down".
- Rain gives a baix "wet cobbles to stand on", and everyone above "wet shirts".
- Unused Sundays are lost.
- Someone of 11 or more who has had no place for two years is named as restless, and may leave after
  a third. A rehearsal or a standing pair counts as a place. People retire from 53. Laia never leaves.
- Some go away to study at 18, for three years. Babies join at 6, trusting their parents. `future`
  lists a student from the year that they're home, and a baby from the year that they join.
- Lunch ends a feud. For two single people of 23 to 45, at most seven years apart and of different
  families, it makes a match, one a year at most. In year 30 it refuses a match, in its usual words.
- A newcomer may have the first name of someone who has left, but only if nobody trusted or courted
  that person.
- The whole first name of anyone who has gone, from the club, the town or the rival's, is refused,
  unless someone who's about has it too. Any other start of a name means whoever it fits.
- "on", "and", "de", "of" and "with" are skipped in a command, and never read as names.
- Poaching angers the rival, and so may beating them. Their revenge is a feud, a smaller pinya, a
  lost Sunday, or the theft of someone who has no spouse or standing partner.
- The game ends after the thirtieth festival, whether or not nine storeys were reached, so year 30 has
  no winter. Remei skips `peace` for her next advice, though it's allowed. `pair` ends at "Their trust
  is 12.", with whatever their trust is, and a loss that day ends "and they stand you two". The news
  that opens year 30 names the restless, as in any other year.
- `--seed` is ignored when a saved game is resumed. If two runs share a file, the one that finds it
  changed stops with exit code 1, as does a run that can't read or write its file.
