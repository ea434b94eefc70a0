// Pages about a tower that's planned or standing: its odds, its loads and its weak points.
import ./club { Club }
import ./drawing
import ./festival { Day }
import ./lineup { Lineup }
import ./page { Page, Refusal, listed }
import ./person { exact_kilos, kilos }
import ./plans { Plans }
import ./safety
import ./shape
import ./winter
import ./wobble { Cause, Wobble }

// Never rounds to a certainty that isn't one.
pub fn percent(chance: F64) -> Text {
  if chance >= 1.0 {
    "100%"
  } else if chance < 0.005 {
    "under 1%"
  } else {
    "{(chance * 100.0).round().to_int_clamped(1, 99)}%"
  }
}

expect [1.0, 0.999, 0.5, 0.001].map(chance => percent(chance)) == ["100%", "99%", "50%", "under 1%"]

// How a tower would stand at its full height, on everyone's ordinary day.
pub fn expected(club: Club, tower: Lineup, is_raining: Bool) -> List<Wobble> {
  claim wobble.have_true_loads(result, tower.shape, tower.weights(club, tower.shape.height))

  var states = wobble.at_full_height(club, tower, is_raining)
  for at, id in tower.people { states[at].nerves += wobble.usual_nerves(club.people[id]) }
  states
}

pub fn show_plan(club: Club, tower: Lineup, is_raining: Bool, edit out: Page) {
  states = expected(club, tower, is_raining)
  out.heading("On the blackboard: {tower.shape.name()}, for {tower.shape.points()} points")
  drawing.draw(club, tower, states, edit out)
  out.gap()
  show_weakest(club, tower, states, 3, edit out)
  safety.check_people(club, tower) catch Refusal(refusal) {
    out.say("It can't be built yet. {refusal.why}", :uneasy)
    return
  }

  out.say(
    "Chance of getting it up and safely down: {percent(wobble.odds(club, tower, is_raining))}.",
    :good,
  )
  safety.check_crowd(club, tower.shape) catch Refusal(refusal) {
    out.say("For now it can only be rehearsed. {refusal.why}", :uneasy)
  }
}

// Ends an answer in which the game may have changed the blackboard's lineup without showing it.
pub fn warn_of_lost_places(club: Club, before: Lineup, after: Lineup, edit out: Page) {
  // Of those who had a place, it names just the restless who now have none.
  claim every id in before.people {
    (winter.is_restless(club, id) and not after.people.has(id))
      == any Club.names(_, named) returned _ { named.has(id) }
  }

  dropped =
    before.people.reversed().filter(id => winter.is_restless(club, id) and not after.people.has(id))
  if not dropped.is_empty() {
    out.say("Restless, and no longer in the {after.shape.name()}: {club.names(dropped)}.", :uneasy)
  }
}

pub fn show_weakest(club: Club, tower: Lineup, states: [Wobble], count: Size, edit out: Page) {
  weak = List.filled_by(states.size, at => at).filter(at => states[at].total() > wobble.solid)
  for at in weak.sorted_by(each => -states[each].total()).first_items(count) {
    state = states[at]
    reasons =
      state.causes().first_items(2).map(((cause, _)) => reason(club, tower, at, state, cause))
    out.bullet(
      "{club.name(tower.people[at])} ({state.total()}): {reasons.join("; ")}.",
      drawing.tremor(state.total()).tone,
    )
  }
}

// The whole of one person's wobble. `at` is their position in the lineup.
pub fn show_why(club: Club, tower: Lineup, at: Int, state: Wobble, edit out: Page) {
  one = club.people[tower.people[at]]
  role = tower.shape.role(tower.shape.places()[at].storey)
  load = if state.load == 0 { "nobody" } else { "{exact_kilos(state.load)} kg" }
  out.say("{one.name}, {role.one}, carries {load} and is {drawing.tremor(state.total()).word}.")
  for (cause, amount) in state.causes() {
    out.put("{"{amount}".pad_start(5)}  {reason(club, tower, at, state, cause)}")
  }

  out.put(
    "{"{state.total()}".pad_start(5)}  wobble in all. Nobody slips at {wobble.solid} or less.",
    :quiet,
  )
}

pub fn reason(club: Club, tower: Lineup, at: Int, state: Wobble, cause: Cause) -> Text {
  id = tower.people[at]
  one = club.people[id]
  place = tower.shape.places()[at]
  below = tower.beneath(place)
  match cause {
    :strain => "under {kilos(state.load)} kg, and good for {kilos(state.capacity)}"
    :sway => "balance of {one.balance} is too little for this height"
    :strangers => "unsure of {listed(below.map(other => "{club.name(other)} (trust {club.trust.between(id, other)})"))}"
    :top_heavy => "heavier than {club.names(below.filter(other => club.people[other].weight() < one.weight()))} below"
    :feud => "not speaking to {club.names(wobble.enemies(club, tower, id, state.standing))}"
    :nerves => if one.is_shaken { "nerves, after the fall" } else { "nerves" }
    :rain if below.is_empty() => "wet cobbles to stand on"
    :rain => "wet shirts to stand on"
    :tiredness => "tiring on the way down"
  }
}

pub fn show_loads(club: Club, tower: Lineup, states: [Wobble], edit out: Page) {
  out.heading("Who carries what in the {tower.shape.name()}")
  var rows: List<List<Text>> = [
    ["", "", "weighs", "carries", "good for", "stands on (trust)", "wobble"],
  ]
  places = tower.shape.places()
  for at, state in reverse states {
    id = tower.people[at]
    below =
      tower.beneath(places[at]).map(other => "{club.name(other)} {club.trust.between(id, other)}")
    rows.push([
      tower.shape.role(places[at].storey).label,
      club.name(id),
      exact_kilos(club.people[id].weight()),
      exact_kilos(state.load),
      "{kilos(state.capacity)}",
      below.join(", "),
      "{state.total()}",
    ])
  }

  out.columns(rows, "llrrrlr")
}

pub fn show_towers(club: Club, plans: Plans, offers: [Lineup], day: Day?, edit out: Page) {
  out.heading("What you could build")
  var rows: List<List<Text>> = [["tower", "points", "climbers", "pinya", "chance"]]
  for each in shape.all() {
    needed = shape.crowd_needed(each.height)
    outlook = if day is some(today) and today.has_completed(each) {
      "done today"
    } else if club.crowd < needed {
      "needs a bigger pinya"
    } else if offers.first_where(offer => offer.shape == each) is some(tower) {
      percent(wobble.odds(club, tower, day?.is_raining else false))
    } else if plans.is_by_hand(each) {
      "your own lineup is unsafe"
    } else {
      "needs more or stronger people"
    }

    rows.push([each.name(), "{each.points()}", "{each.headcount()}", "{needed}", outlook])
  }

  out.columns(rows, "lrrrl")
}
