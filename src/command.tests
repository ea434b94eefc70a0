import random
import ./fixtures { small_club }
import ./game { Game }
import ./names
import ./playing { game_in_year, hear, play }
import ./reading { prose }

test "only a blank line carries on, and nothing is done without a verb" {
  words: List<Text> = fillers + ["", " \t", "pau", "3"]
  line = "{each(words)} {each(words)}"
  if line.is_blank() {
    expect parse(line, small_club()) == :call(:carry_on)
  } else {
    expect parse(line, small_club()) fails Refusal { .. }
  }
}

// Each command in `help` that takes a name, with @ in each place where one can go.
fn lines_with_a_name() -> List<Text> {
  usages.filter(each => each.form.contains("NAME")).flat_map(each => {
    ["@ laia", "laia @"].map(both => each.form.replace("NAME NAME", both).replace("NAME", "@"))
  })
}

fn named_in(order: Command) -> List<Id> {
  match order {
    :who(id) | :why(id) | :scheme(:invite(id)) | :scheme(:flat(id)) | :call(:steady(id)) => [id]
    :cast(id, _) => [id]
    :swap(one, other) | :scheme(:pair(one, other)) | :scheme(:lunch(one, other)) => [one, other]
    else => []
  }
}

test "in every command, a whole name means its bearer who's about, or is refused" (seed: u16) {
  set_time_limit(120s)
  var rng = random.new(seed)
  game = game_in_year(seed, rng.between(2, 13))
  for one in game.club.people {
    bearer = game.club.ids().first_where(id => {
      game.club.name(id) == one.name and game.club.people[id].standing != :gone
    })

    typed = club.pick(edit rng, [one.name, unicode.upper(one.name), names.key(one.name)])
    for form in Set.of(lines_with_a_name()) {
      line = form.replace("@", typed)
      if bearer is some(id) {
        expect named_in(parse(line, game.club)).has(id)
      } else {
        expect parse(line, game.club) fails Refusal {
          why: "{one.name} isn't about any more. `club` lists everyone.",
        }
      }
    }
  }
}

test "a command with the wrong words gets a hint" {
  var game = Game(1)
  expect hear(edit game, "swap").starts_with("Try `swap NAME NAME`")
  expect hear(edit game, "plan 3 99999999999999999999").starts_with("A tower is 2, 3 or 4 wide")
}

test "a slip of the fingers for down doesn't send a storey up" {
  var game = Game(1)
  _ = play(edit game, "festival;build 3 6")
  expect hear(edit game, "de").starts_with("I didn't follow that")
  expect game.prompt().starts_with("[1 of 6 storeys]")
}

test "help gives every command under its heading, and then how to read a tower" {
  var game = Game(1)
  help = play(edit game, "help")
  lines = help.lines.map(line => line.text)
  expect lines.filter_map(line => Text((try line.strip_prefix("── ")).cut_text(" ─").0)) == [
    "Looking around",
    "Planning a tower",
    "Dreaming of a tower, years ahead",
    "Scheming, for a Sunday each",
    "Festival day",
    "While a tower stands",
    "Reading a tower",
  ]
  expect lines.count(line => line.starts_with("  ")) == 35
  expect lines[2] == "  advice           ask Remei what to do with a Sunday"
  expect prose(help).ends_with("and their first letters will do. `quit` leaves.")
}

test "a command that has nobody or nothing to work on says why" {
  var game = Game(1)
  (line, refusal) = each(
    ("who m", "That could be Marina, Mateu and Miquel. Type a little more."),
    ("who zz", "Nobody here goes by that name. `club` lists everyone."),
    ("invite laia", "Laia isn't waiting to be asked. `town` shows who is."),
    ("why vinyet", "Vinyet isn't in the tower."),
    ("album", "The clubhouse wall is bare, so far."),
    ("poster 3 9", "There's a space on the wall for that one."),
    ("up", "No tower is standing. On festival day, `build` starts one."),
    ("wait", "That's for the day itself. `festival` starts it."),
  )

  expect hear(edit game, line) == "{refusal}\n"
}
