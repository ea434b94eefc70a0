#!/bin/sh
# Plays the built program, $PROGRAM, in an empty folder.
set -e

expect_text() {
  grep -qF -- "$2" "$1" || { echo "expected '$2' in $1, which ends:"; tail -20 "$1"; exit 1; }
}

# The example in README.md. With no file named, nothing is written.
printf '%s\n' 'who laia' 'plan 3 7' rehearse feast festival 'build 3 6' up up go down |
  "$PROGRAM" --seed 1 > out
expect_text out 'Laia Roig, 6, schoolgirl'
expect_text out 'terços              Júlia       Vicenç      Arlet'
expect_text out 'segons              Arnau       Bruna      Ulisses          55 77 66 kg'
expect_text out 'baixos               Roc        Andreu     ~Miquel~         120 155 132 kg'
expect_text out '  • Miquel (27): nerves; wet cobbles to stand on.'
expect_text out '  up: 99% to finish the 3 de 6, for 100'
expect_text out 'THE FIRST UNDER YOUR WHISTLE!'
[ "$(ls)" = out ]

# All thirty years, in one sitting a year.
for year in $(seq 30); do
  printf '%s\n' feast rehearse towers festival 'build 3 6' go go go go go down home |
    "$PROGRAM" club.save --seed 1 > out
  expect_text out "Festa major, year $year "
done
expect_text out 'room on her'
echo album | "$PROGRAM" club.save > out
expect_text out 'your first 3 de 6'

# The largest dream, as far ahead as can be, and kept for all thirty years.
echo 'dream 4 9 30' | "$PROGRAM" dream.save --seed 1 > out
for year in $(seq 30); do
  printf '%s\n' 'cast laia 28' 'plan dream' rehearse festival home | "$PROGRAM" dream.save > out
  expect_text out 'The dream: a 4 de 9 in year 30'
  expect_text out '28  baixos     Laia'
done

# The same tower, put off on every festival day until the last.
echo 'dream 4 9 1' | "$PROGRAM" late.save --seed 1 > out
for year in $(seq 2 30); do
  printf '%s\n' festival 'dream 30' "dream $year" home | "$PROGRAM" late.save > out
  expect_text out "The dream: a 4 de 9 in year $year,"
  expect_text out 'This is the year of your dream.'
done

# A very long line is only another name that nobody has.
{ printf 'who '; head -c 5000000 /dev/zero | tr '\0' x; echo; } | "$PROGRAM" > out
expect_text out 'Nobody here goes by that name'

# Someone else's file is left alone.
echo 'shopping list' > notes
code=0
"$PROGRAM" notes < /dev/null > out 2> err || code=$?
[ "$code" = 1 ]
expect_text err "isn't a saved game"
[ "$(cat notes)" = 'shopping list' ]
