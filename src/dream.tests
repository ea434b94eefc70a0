// Worked examples of the dream: sketching it, casting it, its winters, chalking it up and moving
// it. dream_model.tests tries the same rules on random games.
import ./game { Game }
import ./playing { game_in_year, hear, play, skip_to, skip_year }

fn Game.dreamt_of(self) -> Dream { @dream else panic("there's a dream") }

const no_dream = "You have no dream. Try `dream 3 9 30`."

test "a dream is sketched from those who can be counted on, and costs no Sunday" {
  var game = Game(1)
  expect hear(edit game, each("dream", "dream 17", "dream 31", "cast laia 1", "plan dream")).trim()
    == no_dream
  sketched = hear(edit game, "dream 3 9 15")
  expect sketched.trim() == """
    ── The dream: a 3 de 9 in year 15, barring surprises ─────────────────────────
                              weighs  carries  good for  stands on (trust)
       1  enxaneta   ?          23.0      0.0            ?
       2  acotxador  ?          28.0     23.0            ?, ?
       3  dosos      ?          38.0     25.5            ?, ?
       4  dosos      ?          38.0     25.5            ?
       5  sisens     ?          49.0     31.7            Marina
       6  sisens     ?          49.0     31.8            Neus
       7  sisens     ?          49.0     63.5            ?
       8  quints     Marina     49.7     80.7        92  Cinta 0
       9  quints     Neus       56.9     80.8       131  Júlia 0
      10  quints     ?          57.0    112.5            Cebrià
      11  quarts     Cinta      64.5    130.4       142  Arnau 0
      12  quarts     Júlia      59.0    137.7       123  Mateu 0
      13  quarts     Cebrià     64.4    169.5       121  ?
      14  terços     Arnau      70.5    194.9       186  Laia 0
      15  terços     Mateu      69.6    196.7       174  Ulisses 0
      16  terços     ?          73.0    233.9            ?
      17  segons     Laia       75.0    265.4       236  Bilal 0
      18  segons     Ulisses    79.8    266.3       223  Amadeu 0
      19  segons     ?          82.0    306.9            ?
      20  baixos     Bilal      86.2    340.4       295
      21  baixos     Amadeu     82.5    346.1       283
      22  baixos     ?          90.0    388.9
    Try `pair Marina Cinta`, for a trust of 100 by then.
    """
  expect hear(edit game, "dream") == sketched and game.sundays == 4
}

test "a dream allows for training that fades" {
  var game = Game(1)
  expect hear(edit game, "train;train;pair amadeu roc;dream 2 6 8").trim() == """
    ── The dream: a 2 de 6 in year 8, barring surprises ──────────────────────────
                             weighs  carries  good for  stands on (trust)
       1  enxaneta   ?         23.0      0.0            ?
       2  acotxador  ?         28.0     23.0            ?, ?
       3  dosos      ?         38.0     25.5            Marina
       4  dosos      ?         38.0     25.5            Laia
       5  terços     Marina    43.0     63.5        66  Jana 20
       6  terços     Laia      52.3     63.5        97  Neus 0
       7  segons     Jana      65.3    106.5       112  Vicenç 20
       8  segons     Neus      54.6    115.8       144  Júlia 0
       9  baixos     Vicenç    79.4    171.8       219
      10  baixos     Júlia     56.8    170.4       184
    Try `pair Laia Neus`, for a trust of 96 by then.
    """
}

test "a pair that's suggested comes to the trust that was promised, and then there's another" {
  var game = Game(1)
  page = hear(edit game, "dream 3 9 15;pair marina cinta;dream")
  expect page.contains("   8  quints     Marina     49.7     80.7        92  Cinta 100\n")
  expect page.trim().ends_with("\nTry `pair Neus Júlia`, for a trust of 100 by then.")
}

test "no pair is suggested once none would help" {
  var game = Game(1)
  _ = play(edit game, "dream 2 5 20")
  for (upper, lower) in game.dreamt_of().joints() { game.club.trust.build(upper, lower, 100) }
  expect hear(edit game, "dream").trim().ends_with("\nNo new pair would help.")
}

test "a pair is suggested even when there's no Sunday for it" {
  var game = Game(1)
  page = hear(edit game, "dream 3 9 15")
  expect hear(edit game, each("feast;feast;feast;feast;dream", "festival;dream")) == page
}

test "whoever was in a place takes the newcomer's old one, or else drops out" {
  var game = Game(1)
  expect hear(edit game, "dream 3 7 6")
    .trim()
    .ends_with("\nTry `pair Marina Bilal`, for a trust of 92 by then.")
  expect hear(edit game, "cast laia 3")
    .trim()
    .ends_with("\nTry `pair Laia Bilal`, for a trust of 72 by then.")

  // Neus and Vicenç have changed places. Pilar had none to give Júlia.
  expect hear(edit game, "cast iu 4;cast neus 16;cast pilar 8").trim() == """
    ── The dream: a 3 de 7 in year 6, barring surprises ──────────────────────────
                              weighs  carries  good for  stands on (trust)
       1  enxaneta   ?          23.0      0.0            ?
       2  acotxador  ?          28.0     23.0            Iu, Laia
       3  dosos      Laia       40.8     25.5        71  Bilal 0, Marina 20
       4  dosos      Iu         44.7     25.5        57  Vicenç 0
       5  quarts     Marina     37.3     33.1        55  Pilar 0
       6  quarts     Bilal      58.6     33.2        89  Cebrià 0
       7  quarts     Vicenç     78.6     70.2       148  Cinta 0
       8  terços     Pilar      56.4     70.4        88  Arnau 0
       9  terços     Cebrià     61.2     91.8       115  Mateu 0
      10  terços     Cinta      61.3    148.8       135  Roc 0
      11  segons     Arnau      67.0    126.8       185  Ulisses 0
      12  segons     Mateu      65.1    153.0       153  Miquel 0
      13  segons     Roc        69.5    210.1       187  Neus 0
      14  baixos     Ulisses    75.4    193.8       212
      15  baixos     Miquel     78.2    218.1       222
      16  baixos     Neus       54.0    279.6       178
    The club won't ask that much of Neus.
    Try `pair Laia Bilal`, for a trust of 72 by then.
    """

  // Vicenç is too old for Laia's place.
  expect hear(edit game, "cast laia 7").trim() == """
    ── The dream: a 3 de 7 in year 6, barring surprises ──────────────────────────
                              weighs  carries  good for  stands on (trust)
       1  enxaneta   ?          23.0      0.0            ?
       2  acotxador  ?          28.0     23.0            Iu, ?
       3  dosos      ?          38.0     25.5            Bilal, Marina
       4  dosos      Iu         44.7     25.5        57  Laia 0
       5  quarts     Marina     37.3     31.7        55  Pilar 0
       6  quarts     Bilal      58.6     31.8        89  Cebrià 0
       7  quarts     Laia       40.8     70.2        71  Cinta 0
       8  terços     Pilar      56.4     69.0        88  Arnau 0
       9  terços     Cebrià     61.2     90.4       115  Mateu 0
      10  terços     Cinta      61.3    111.0       135  Roc 0
      11  segons     Arnau      67.0    125.4       185  Ulisses 0
      12  segons     Mateu      65.1    151.6       153  Miquel 0
      13  segons     Roc        69.5    172.3       187  Neus 0
      14  baixos     Ulisses    75.4    192.4       212
      15  baixos     Miquel     78.2    216.7       222
      16  baixos     Neus       54.0    241.8       178
    Try `pair Iu Laia`, for a trust of 72 by then.
    """
}

test "cast refuses a place that doesn't exist, then someone who won't be there, then the wrong age" {
  var game = Game(1)
  page = hear(edit game, "dream 3 7 6")
  (line, refusal) = each(
    ("cast laia 17", "Choose a place from 1 to 16."),
    ("cast vinyet 0", "Choose a place from 1 to 16."),
    ("cast laia -9223372036854775808", "Choose a place from 1 to 16."),
    ("cast vinyet 14", "Vinyet won't be climbing with you in year 6."),
    ("cast arlet 14", "Arlet won't be climbing with you in year 6."),
    ("cast roc 1", "Roc will be 38, and to be enxaneta you must be no older than 12."),
    ("cast laia 14", "Laia will be 11, and to be a baix you must be at least 18."),
    ("cast laia", "Try `cast NAME 17`: put someone in place 17 of the dream."),
  )

  expect hear(edit game, line).trim() == refusal and hear(edit game, "dream") == page
}

test "casting someone in their own place changes nothing" {
  var game = Game(1)
  page = hear(edit game, "dream 3 7 6")
  expect hear(edit game, "cast laia 5") == page
}

test "a match that's made at lunch is no surprise" {
  var game = Game(1)
  expect hear(edit game, "dream 3 7 6").contains("Júlia      56.1     72.2       119  Arnau 20\n")
  expect hear(edit game, "lunch julia arnau;dream").contains("119  Arnau 45\n")
  expect skip_year(edit game).text().contains("Their trust is now 45")
  expect hear(edit game, "dream").contains("119  Arnau 45\n")
}

test "a pair gains no trust once it's outgrown" {
  var game = Game(1)
  expect hear(edit game, "train;train;pair amadeu roc;dream 2 6 8;cast amadeu 7;cast roc 9").trim()
    == """
      ── The dream: a 2 de 6 in year 8, barring surprises ──────────────────────────
                               weighs  carries  good for  stands on (trust)
         1  enxaneta   ?         23.0      0.0            ?
         2  acotxador  ?         28.0     23.0            ?, ?
         3  dosos      ?         38.0     25.5            Marina
         4  dosos      ?         38.0     25.5            Laia
         5  terços     Marina    43.0     63.5        66  Amadeu 0
         6  terços     Laia      52.3     63.5        97  Neus 0
         7  segons     Amadeu    76.2    106.5       148  Roc 60
         8  segons     Neus      54.6    115.8       144  Júlia 0
         9  baixos     Roc       70.3    182.7       231
        10  baixos     Júlia     56.8    170.4       184
      Try `pair Marina Amadeu`, for a trust of 96 by then.
      """
}

test "a new dream replaces the last, unless it's refused" {
  var game = Game(1)
  first = hear(edit game, "dream 3 7 6")
  expect hear(edit game, "dream 3 9 {each(31, 0, -1)}").trim() == "Choose a year from 1 to 30."
  expect hear(edit game, "dream 5 9 15").starts_with("A tower is 2, 3 or 4 wide")
  expect hear(edit game, "dream 3 9").starts_with("Try `dream 3 9 15`")
  expect hear(edit game, "dream") == first
  expect hear(edit game, "dream 4 de 5 1;dream")
    .trim()
    .starts_with("── The dream: a 4 de 5 in year 1,")
}

test "those who drift away leave vacancies, and students who'll be home keep their places" {
  var game = Game(32)
  _ = play(edit game, "dream 3 7 10")
  for _ in 0..2 { expect not skip_year(edit game).text().contains("dream") }

  expect skip_year(edit game)
    .text()
    .trim()
    .ends_with("Esteve.\n  • The dream has lost Jan, Robert, Eloi, Quim and Jaume.")

  // Zenó and Roger are in Barcelona, and Ulisses and Marina are babies.
  expect hear(edit game, "cast ulisses 2;cast marina 3").trim()
    == "Marina will be 6, and to be a dos you must be at least 7."
  expect hear(edit game, "cast marina 1").trim() == """
    ── The dream: a 3 de 7 in year 10, barring surprises ─────────────────────────
                              weighs  carries  good for  stands on (trust)
       1  enxaneta   Marina     20.5      0.0        21  Ulisses 0
       2  acotxador  Ulisses    23.8     20.5        28  ?, ?
       3  dosos      ?          38.0     22.1            Clara, Mar
       4  dosos      ?          38.0     22.2            Carles
       5  quarts     Mar        49.6     30.0        79  Laia 20
       6  quarts     Clara      52.4     30.1        82  David 20
       7  quarts     Carles     61.5     60.2        87  Roger 0
       8  terços     Laia       63.1     79.6       125  ?
       9  terços     David      72.4     82.5       115  ?
      10  terços     Roger      63.2    121.7       138  ?
      11  segons     ?          82.0    142.7            Zenó
      12  segons     ?          82.0    154.9            ?
      13  segons     ?          82.0    184.9            ?
      14  baixos     Zenó       71.0    224.7       212
      15  baixos     ?          90.0    236.9
      16  baixos     ?          90.0    266.9
    Try `pair Mar Laia`, for a trust of 100 by then.
    """

  expect hear(edit game, "dream 2 5 5").trim() == """
    ── The dream: a 2 de 5 in year 5, barring surprises ──────────────────────────
                             weighs  carries  good for  stands on (trust)
      1  enxaneta   Júlia      19.8      0.0        24  Mariona 0
      2  acotxador  Mariona    22.8     19.8        27  Mar 0, Salva 0
      3  dosos      Salva      31.4     21.3        34  Mila 0
      4  dosos      Mar        32.7     21.3        45  Lleó 20
      5  segons     Mila       54.0     52.7       117  Eva 0
      6  segons     Lleó       61.4     54.0       117  Zenó 0
      7  baixos     Eva        62.4    106.7       167
      8  baixos     Zenó       68.7    115.4       183
    Try `pair Júlia Mariona`, for a trust of 24 by then.
    """

  expect hear(edit game, "cast roger 7").trim() == "Roger won't be climbing with you in year 5."
}

test "a student who won't be home in time is lost, and that comes before the reminder" {
  var game = Game(32)
  expect hear(edit game, "dream 3 7 2;cast zeno 14").contains("Zenó")
  expect skip_year(edit game)
    .text()
    .trim()
    .ends_with(
      "\n  • The dream has lost Zenó.\n  • This is the year of your dream. `plan dream` chalks it up."
    )
}

test "in its year, the dream goes on the blackboard just as it was foreseen" {
  var game = Game(4)
  expect hear(edit game, "dream 3 6 2")
    .trim()
    .ends_with("\nTry `pair Raquel Laia`, for a trust of 44 by then.")
  expect hear(edit game, "pair raquel laia;dream").trim() == """
    ── The dream: a 3 de 6 in year 2, barring surprises ──────────────────────────
                              weighs  carries  good for  stands on (trust)
       1  enxaneta   Raquel     20.4      0.0        29  Laia 44
       2  acotxador  Laia       25.7     20.4        39  Aniol 0, Mar 0
       3  dosos      Mar        26.2     23.0        34  Ernest 0, Cinta 20
       4  dosos      Aniol      35.2     23.1        47  Pilar 20
       5  terços     Cinta      55.1     24.6       116  Rafel 20
       6  terços     Ernest     51.4     24.6        70  Eulàlia 0
       7  terços     Pilar      58.9     58.3        82  David 0
       8  segons     Rafel      70.7     79.7       133  Ferran 20
       9  segons     Eulàlia    52.7     76.0       120  Tomàs 0
      10  segons     David      62.6    117.2       145  Robert 0
      11  baixos     Ferran     87.2    150.4       250
      12  baixos     Tomàs      64.7    128.7       189
      13  baixos     Robert     66.0    179.8       220
    Try `pair Laia Aniol`, for a trust of 24 by then.
    """

  expect skip_year(edit game)
    .text()
    .trim()
    .ends_with("\n  • This is the year of your dream. `plan dream` chalks it up.")
  expect hear(edit game, "plan dream")
    .trim()
    .starts_with("── On the blackboard: 3 de 6, for 100 points")
  chalked = game.plans.current
  expect hear(edit game, "loads").trim() == """
    ── Who carries what in the 3 de 6 ────────────────────────────────────────────
                          weighs  carries  good for  stands on (trust)   wobble
      enxaneta   Raquel     20.4      0.0        29  Laia 44                 10
      acotxador  Laia       25.7     20.4        39  Aniol 0, Mar 0          11
      dosos      Mar        26.2     23.0        34  Ernest 0, Cinta 20      16
      dosos      Aniol      35.2     23.1        47  Pilar 20                11
      terços     Cinta      55.1     24.6       116  Rafel 20                13
      terços     Ernest     51.4     24.6        70  Eulàlia 0               20
      terços     Pilar      58.9     58.3        82  David 0                 16
      segons     Rafel      70.7     79.7       139  Ferran 20               15
      segons     Eulàlia    52.7     76.0       125  Tomàs 0                 16
      segons     David      62.6    117.2       152  Robert 0                19
      baixos     Ferran     87.2    150.4       258                           4
      baixos     Tomàs      64.7    128.7       195                           8
      baixos     Robert     66.0    179.8       227                           7
    """

  _ = play(edit game, "feast;festival;build")
  expect game.climb?.tower == chalked
}

test "years early, those who are the right age take their places, and others stand in" {
  var game = Game(1)
  _ = play(edit game, "dream 3 7 6;plan dream")
  chalked = game.plans.current.people.map(id => game.club.name(id)).reversed()
  expect chalked[2] == "Marina" and chalked[6] == "Neus" and chalked[15] == "Vicenç"

  // These two will be quarts, but are only six and eight.
  expect chalked[4] != "Laia" and chalked[5] != "Bilal" and game.sundays == 4
  expect hear(edit game, "rehearse").starts_with("You rehearse the 3 de 7")
}

test "students and babies have stand-ins until they're members" {
  var game = Game(32)
  _ = play(edit game, "dream 3 7 10")
  skip_to(edit game, 4)
  _ = play(edit game, "cast ulisses 2")
  expect hear(edit game, "plan dream").contains("On the blackboard: 3 de 7")
  expect game.plans.current.people.all(id => game.club.members().has(id))
}

test "a dream that can't be filled today is refused, and names a storey that's short" {
  var game = Game(1)
  before = game.plans
  expect hear(edit game, "dream 4 9 15;plan dream")
    .starts_with("There aren't enough people for a 4 de 9: nobody is left to be a ")
  expect game.plans == before
}

test "an overloaded dream is chalked up, but faces the safety check" {
  var game = Game(1)
  expect hear(edit game, "dream 2 7 1;cast pilar 7;plan dream")
    .contains("It can't be built yet. Pilar would be under")
  expect hear(edit game, "rehearse").starts_with("Pilar would be under")
}

test "in the square an overloaded dream is neither offered nor built, until it's replanned" {
  var game = Game(1)
  expect hear(edit game, "dream 4 9 15;plan dream")
    == "There aren't enough people for a 4 de 9: nobody is left to be a sisè.\n"
  _ = play(edit game, "dream 2 7 1;cast pilar 7;plan dream")
  expect not hear(edit game, "festival").contains("build 2 7")
  expect hear(edit game, "build").starts_with("Pilar would be under 88 kg, and is good for 55.")
  expect hear(edit game, "replan").ends_with("safely down: 32%.\n")
  expect hear(edit game, "build").ends_with("  up: 35% to finish the 2 de 7, for 400\n")
  expect hear(edit game, "down").ends_with("  build 2 7     400     32%\n")
}

test "the dream replaces the swaps in its own tower, and leaves the other lineups alone" {
  var game = Game(1)
  _ = play(edit game, "plan 3 7;swap laia marina")
  replaced = game.plans.current
  other = hear(edit game, "plan 3 6;swap laia marina")
  chalked = hear(edit game, "dream 3 7 6;plan dream")
  expect game.plans.current.shape == replaced.shape and game.plans.current != replaced
  expect hear(edit game, "plan 3 6") == other and hear(edit game, "plan 3 7") == chalked
}

test "once it's chalked up, swap doesn't change the dream, nor cast the blackboard" {
  var game = Game(1)
  page = hear(edit game, "dream 3 7 6")
  chalked = hear(edit game, "plan dream")
  swapped = hear(edit game, "swap miquel vicenc")
  expect swapped != chalked
    and swapped.contains("On the blackboard")
    and hear(edit game, "dream") == page
  expect hear(edit game, "cast neus 16") != page and hear(edit game, "plan") == swapped
}

test "a dream lasts until its year's festival ends" {
  var game = Game(4)
  _ = play(edit game, "dream 3 6 2")
  skip_to(edit game, 2)
  expect hear(edit game, "festival;dream").contains("a 3 de 6 in year 2")
  expect hear(edit game, "home;dream").trim() == no_dream
  expect hear(edit game, "dream 3 6 2").trim() == "Choose a year from 3 to 30."
}

test "there's no dreaming with people in the air, or after the end" {
  line = each("dream", "dream 3 9 30", "dream 30", "cast laia 13", "plan dream")
  var game = Game(4)
  _ = play(edit game, "dream 3 6 30;festival;build")
  expect hear(edit game, line).trim() == "Not with people in the air! Go `up`, or come `down`."
  _ = play(edit game, "down")
  while not game.is_over() { _ = skip_year(edit game) }
  expect hear(edit game, line).starts_with("Your thirty years are done")
}

test "a dream that's moved keeps its people, its casting and its vacancies" {
  var game = Game(1)
  moved = hear(edit game, "dream 3 9 15;cast laia 22;dream 17")
  expect moved.trim() == """
    ── The dream: a 3 de 9 in year 17, barring surprises ─────────────────────────
                              weighs  carries  good for  stands on (trust)
       1  enxaneta   ?          23.0      0.0            ?
       2  acotxador  ?          28.0     23.0            ?, ?
       3  dosos      ?          38.0     25.5            ?, ?
       4  dosos      ?          38.0     25.5            ?
       5  sisens     ?          49.0     31.7            Marina
       6  sisens     ?          49.0     31.8            Neus
       7  sisens     ?          49.0     63.5            ?
       8  quints     Marina     50.3     80.7        96  Cinta 0
       9  quints     Neus       57.5     80.8       132  Júlia 0
      10  quints     ?          57.0    112.5            Cebrià
      11  quarts     Cinta      65.2    131.0       143  Arnau 0
      12  quarts     Júlia      59.7    138.3       119  Mateu 0
      13  quarts     Cebrià     65.2    169.5       123  ?
      14  terços     Arnau      71.2    196.2       184  ?
      15  terços     Mateu      70.4    198.0       176  Ulisses 0
      16  terços     ?          73.0    234.7            ?
      17  segons     ?          82.0    267.4            Bilal
      18  segons     Ulisses    80.7    268.4       226  Amadeu 0
      19  segons     ?          82.0    307.7            Laia
      20  baixos     Bilal      87.2    349.4       314
      21  baixos     Amadeu     83.5    349.1       286
      22  baixos     Laia       77.0    389.7       320
    Try `pair Marina Cinta`, for a trust of 100 by then.
    """
  expect hear(edit game, "dream {each(31, 0, -1, Int.min_value(), Int.max_value())}").trim()
    == "Choose a year from 1 to 30."
  expect hear(edit game, "dream") == moved
    and hear(edit game, "dream 17") == moved
    and game.sundays == 4
}

test "someone who might have retired by the new year is lost, and moving back doesn't help" {
  var game = Game(1)
  expect hear(edit game, "pair marina laia;dream 3 7 1;cast iu 2;dream 3").trim() == """
    The dream has lost Arlet.

    ── The dream: a 3 de 7 in year 3, barring surprises ──────────────────────────
                             weighs  carries  good for  stands on (trust)
       1  enxaneta   Marina    26.2      0.0        35  Iu 0
       2  acotxador  Iu        31.3     26.2        36  Bilal 0, ?
       3  dosos      ?         38.0     28.7            Pilar, Jana
       4  dosos      Bilal     40.5     28.8        56  Júlia 20
       5  quarts     Jana      51.4     33.3        67  ?
       6  quarts     Pilar     49.2     33.4        71  Neus 0
       7  quarts     Júlia     55.2     69.3       117  Arnau 20
       8  terços     ?         73.0     84.7            Cinta
       9  terços     Neus      51.8     82.6       105  Cebrià 0
      10  terços     Arnau     65.8    124.5       151  Roc 20
      11  segons     Cinta     60.2    157.7       154  Tomàs 0
      12  segons     Cebrià    59.8    134.4       125  Isidre 0
      13  segons     Roc       68.4    190.3       184  Andreu 0
      14  baixos     Tomàs     70.5    217.9       202
      15  baixos     Isidre    65.7    194.2       180
      16  baixos     Andreu    92.4    258.7       233
    Try `pair Marina Iu`, for a trust of 36 by then.
    """
  back = hear(edit game, "dream 2")
  expect back.trim().starts_with("── The dream: a 3 de 7 in year 2,") and not back.contains("Arlet")
}

test "a dream that's brought forward loses the baby and the student who won't be there yet" {
  var game = game_in_year(32, 4)
  _ = play(edit game, "dream 3 6 9")
  expect hear(edit game, "dream 3").trim() == "Choose a year from 4 to 30."
  expect hear(edit game, "dream 6").trim() == """
    The dream has lost Ulisses and Roger.

    ── The dream: a 3 de 6 in year 6, barring surprises ──────────────────────────
                              weighs  carries  good for  stands on (trust)
       1  enxaneta   ?          23.0      0.0            ?
       2  acotxador  ?          28.0     23.0            Mariona, Júlia
       3  dosos      Júlia      22.2     25.5        27  Clara 0, Mar 0
       4  dosos      Mariona    25.6     25.5        32  Mila 0
       5  terços     Mar        37.1     23.8        53  Lleó 20
       6  terços     Clara      48.2     23.9        68  David 20
       7  terços     Mila       54.3     51.1       103  ?
       8  segons     Lleó       64.2     60.9       126  Eva 0
       9  segons     David      70.9     72.1       140  Ignasi 0
      10  segons     ?          82.0    105.4            Zenó
      11  baixos     Eva        62.7    125.1       172
      12  baixos     Ignasi     69.2    143.0       186
      13  baixos     Zenó       69.4    187.4       191
    Try `pair Júlia Clara`, for a trust of 36 by then.
    """
  left = game.dreamt_of().people
  expect hear(edit game, "dream 9").trim().starts_with("── The dream: a 3 de 6 in year 9,")
  expect game.dreamt_of().people == left
}

test "a child who'd be too old for their place in the new year is lost" {
  var game = Game(1)

  // Today Marina, the enxaneta, is 9, and Laia, the acotxador, is 6. The dosos are 7 and 8.
  expect hear(edit game, "dream 2 6 1;dream 4").contains("enxaneta   Marina")
  expect hear(edit game, "dream 5").starts_with("The dream has lost Marina.\n\n──")
  expect hear(edit game, "dream 9").starts_with("The dream has lost Laia and Bilal.\n\n──")
  expect hear(edit game, "dream").contains("dosos      Iu")
}

test "someone who'd be too young for their place in the new year is lost" {
  var game = Game(1)
  expect hear(edit game, "dream 3 9 15;cast laia 22;dream 13").contains("baixos     Laia")
  expect hear(edit game, "dream 12").starts_with("The dream has lost Laia.\n\n──")
}

test "a dream can be put off on its own festival day, and the blackboard stays as it was" {
  var game = Game(1)
  _ = play(edit game, "dream 2 6 1;plan dream;festival;build;down")
  before = game.plans
  moved = hear(edit game, "dream 2")
  expect moved.trim().starts_with("── The dream: a 2 de 6 in year 2,") and game.plans == before
  expect hear(edit game, "home")
    .trim()
    .ends_with("\n  • This is the year of your dream. `plan dream` chalks it up.")

  // A pair that's formed now has one winter less to gain trust in.
  expect hear(edit game, "dream") == moved.replace("a trust of 44", "a trust of 32")
}

test "a dream that's moved to this year ends with this year's festival" {
  var game = Game(1)
  expect hear(edit game, "dream 2 6 2;dream 1")
    .trim()
    .starts_with("── The dream: a 2 de 6 in year 1,")
  expect not skip_year(edit game).text().contains("dream")
  expect hear(edit game, each("dream", "dream 3")).trim() == no_dream
}

test "help lists moving the dream under sketching it, and the hint is still for sketching" {
  var game = Game(1)
  expect hear(edit game, "help").contains(
    "(`dream` shows it again)\n  dream 17         move the dream to year 17, with the same people\n"
  )
  expect hear(edit game, each("dream soon", "dream 3 9")).starts_with("Try `dream 3 9 15`")
}
