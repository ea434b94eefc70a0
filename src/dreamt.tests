// A player dreams of a tower, and reads what the game has to say about it.
import ./dream { Dream }
import ./game { Game }

// The answer to the last of some lines, without the blank lines around it.
fn Game.hear(edit self, lines: Str) -> Text {
  var answer = ""
  for line in lines.split(';') { answer = @respond(line).text() }
  answer.trim()
}

fn Game.dreamt_of(self) -> Dream { @dream else panic("there's a dream") }

const no_dream = "You have no dream. Try `dream 3 9 30`."

test "a dream is sketched from those who can be counted on, and costs no Sunday" {
  var game = Game(1)
  expect game.hear("dream") == no_dream
  sketched = game.hear("dream 3 9 15")
  expect sketched == """
    ── The dream: a 3 de 9 in year 15, barring surprises ─────────────────────────
                              weighs  carries  good for  stands on (trust)
       1  enxaneta   ?          23.0      0.0            ?
       2  acotxador  ?          28.0     23.0            ?, ?
       3  dosos      ?          38.0     25.5            ?, ?
       4  dosos      ?          38.0     25.5            ?
       5  sisens     ?          49.0     31.7            Marina
       6  sisens     ?          49.0     31.8            Neus
       7  sisens     ?          49.0     63.5            ?
       8  quints     Marina     49.7     80.7        92  Cinta 0
       9  quints     Neus       56.9     80.8       131  Júlia 0
      10  quints     ?          57.0    112.5            Cebrià
      11  quarts     Cinta      64.5    130.4       142  Arnau 0
      12  quarts     Júlia      59.0    137.7       123  Mateu 0
      13  quarts     Cebrià     64.4    169.5       121  ?
      14  terços     Arnau      70.5    194.9       186  Laia 0
      15  terços     Mateu      69.6    196.7       174  Ulisses 0
      16  terços     ?          73.0    233.9            ?
      17  segons     Laia       75.0    265.4       236  Bilal 0
      18  segons     Ulisses    79.8    266.3       223  Amadeu 0
      19  segons     ?          82.0    306.9            ?
      20  baixos     Bilal      86.2    340.4       295
      21  baixos     Amadeu     82.5    346.1       283
      22  baixos     ?          90.0    388.9
    Try `pair Marina Cinta`, for a trust of 100 by then.
    """
  expect game.hear("dream") == sketched and game.sundays == 4
}

test "a dream allows for training that fades" {
  var game = Game(1)
  expect game.hear("train;train;pair amadeu roc;dream 2 6 8") == """
    ── The dream: a 2 de 6 in year 8, barring surprises ──────────────────────────
                             weighs  carries  good for  stands on (trust)
       1  enxaneta   ?         23.0      0.0            ?
       2  acotxador  ?         28.0     23.0            ?, ?
       3  dosos      ?         38.0     25.5            Marina
       4  dosos      ?         38.0     25.5            Laia
       5  terços     Marina    43.0     63.5        66  Jana 20
       6  terços     Laia      52.3     63.5        97  Neus 0
       7  segons     Jana      65.3    106.5       112  Vicenç 20
       8  segons     Neus      54.6    115.8       144  Júlia 0
       9  baixos     Vicenç    79.4    171.8       219
      10  baixos     Júlia     56.8    170.4       184
    Try `pair Laia Neus`, for a trust of 96 by then.
    """
}

test "a pair that's suggested comes to the trust that was promised, and then there's another" {
  var game = Game(1)
  page = game.hear("dream 3 9 15;pair marina cinta;dream")
  expect page.contains("   8  quints     Marina     49.7     80.7        92  Cinta 100\n")
  expect page.ends_with("\nTry `pair Neus Júlia`, for a trust of 100 by then.")
}

test "no pair is suggested once none would help" {
  var game = Game(1)
  _ = game.hear("dream 2 5 20")
  for (upper, lower) in game.dreamt_of().joints() { game.club.trust.build(upper, lower, 100) }
  expect game.hear("dream").ends_with("\nNo new pair would help.")
}

test "a pair is suggested even when there's no Sunday for it" {
  var game = Game(1)
  page = game.hear("dream 3 9 15")
  expect game.hear(each("feast;feast;feast;feast;dream", "festival;dream")) == page
}

test "a new dream replaces the last, unless it's refused" {
  var game = Game(1)
  first = game.hear("dream 3 7 6")
  expect game.hear("dream 3 9 {each(31, 0, -1)}") == "Choose a year from 1 to 30."
  expect game.hear("dream 5 9 15").starts_with("A tower is 2, 3 or 4 wide")
  expect game.hear("dream 3 9").starts_with("Try `dream 3 9 15`")
  expect game.hear("dream") == first
  expect game.hear("dream 4 de 5 1;dream").starts_with("── The dream: a 4 de 5 in year 1,")
}

test "a dream lasts until its year's festival ends" {
  var game = Game(4)
  expect game.hear("dream 3 6 2;festival;home;festival;dream").contains("a 3 de 6 in year 2")
  expect game.hear("home;dream") == no_dream
  expect game.hear("dream 3 6 2") == "Choose a year from 3 to 30."
}

test "there's no dreaming with people in the air, or after the end" {
  line = each("dream", "dream 3 9 30")
  var game = Game(4)
  _ = game.hear("dream 3 6 30;festival;build")
  expect game.hear(line) == "Not with people in the air! Go `up`, or come `down`."
  _ = game.hear("down")
  while not game.is_over() { _ = game.hear("festival;home") }
  expect game.hear(line).starts_with("Your thirty years are done")
}
