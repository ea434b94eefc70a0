// What's seen and heard in the square while a tower goes up and comes down.
import ./blackboard { percent }
import ./climb { Climb, Outcome, Slip }
import ./club { Club, town }
import ./drawing
import ./festival { Attempt, Day, Season }
import ./lineup { Lineup }
import ./page { Page }
import ./person { Person }
import ./rival
import ./shape { Shape }
import ./wobble

const fine_days: List<Text> = [
  "The giants have danced, the bells have rung, and every balcony on the square is full.",
  "The square smells of gunpowder and sugared almonds. The mayor has been told to keep it short.",
  "Noon, and not a breath of wind. Everyone is winding everyone else into their black sash.",
  "Swifts over the bell tower, grandmothers in the shade, and the gralles tuning up by the fountain.",
  "The bar has run out of ice by eleven. Somebody's dog has been made an honorary member.",
]

pub fn open_day(club: Club, day: Day, edit out: Page) {
  out.heading("Festa major, year {club.year}")
  out.say(
    if day.is_raining {
      "Rain. The bunting drips and the shirts are slick. You can build in it, or `wait` out a round under the arcades."
    } else {
      fine_days[(club.year - 1) % fine_days.size]
    }
  )
}

pub fn open_round(day: Day, edit out: Page) {
  out.heading(
    "Round {day.round} of {festival.rounds}{if day.is_raining { ", in the rain" } else { "" }}"
  )
}

pub fn report_rival(theirs: Attempt, edit out: Page) {
  name = theirs.shape.name()
  out.say(match theirs.outcome {
    :safely_down =>
      "{rival.name} go first, and bring down a {name}. {rival.captain} examines his fingernails."
    :fell_after_crowning =>
      "{rival.name} crown a {name}, and then it folds. Your own people run in to help catch it."
    :fell | :called_down =>
      "{rival.name} start a {name}, and think better of it. {rival.captain} blames the cobbles."
  })
}

pub fn close_day(club: Club, day: Day, season: Season, edit out: Page) {
  out.heading("The day's tally")
  var rows: List<List<Text>> = [[town, rival.name]]
  for at in 0..max(day.attempts.size, day.rivals.size) {
    rows.push([tally_line(day.attempts.get(at)), tally_line(day.rivals.get(at))])
  }

  rows.push(["{season.ours} points", "{season.theirs} points"])
  out.columns(rows, "ll")
  if season.is_won() {
    out.say(
      "The day is yours! The children are carried to lunch on everyone's shoulders, as if they hadn't had enough.",
      :gold,
    )
  } else if season.ours == season.theirs {
    out.say("A tie. Both clubs claim it, and sit down to lunch together.")
  } else {
    afterwards = if club.has_winter_ahead() {
      "start thinking about next year"
    } else {
      "they stand you two"
    }

    out.say("The day is {rival.name}'s. You stand them a vermouth, as is proper, and {afterwards}.")
  }
}

fn tally_line(attempt: Attempt?) -> Text {
  if attempt is some(made) { "{made.shape.name()}, {made.outcome.word}    " } else { "" }
}

// The best of the towers that are still open to the club today.
pub fn show_choices(club: Club, offers: [Lineup], day: Day, edit out: Page) {
  var rows = List<List<Text>>()
  for tower in offers.sorted_by(offer => offer.shape.points()) {
    kind = tower.shape
    if day.has_completed(kind) { continue }
    chance = wobble.odds(club, tower, day.is_raining)
    if chance >= 0.02 {
      points = day.gain(kind, :safely_down)
      rows.push(["build {kind.width} {kind.height}", "{points}", percent(chance)])
    }
  }

  rows = copy rows.last_items(6)
  rows.insert(0, ["", "points", "chance"])
  out.columns(rows, "lrr")
}

// One sentence on the storey that has just gone up.
pub fn announce(club: Club, attempt: Climb, edit out: Page) {
  storey = attempt.standing - 1
  who = club.names(attempt.tower.storey(storey))
  out.pause()
  out.say(match attempt.tower.shape.role(storey) {
    :baix => "{who} plant their feet. {club.crowd} neighbours close in around them, chest to back."
    :segon => "{who} walk in barefoot over the pinya, and lock arms."
    :terc => "{who} climb, collars between their teeth. The gralles strike up."
    :quart => "Up go {who}, a foot in each sash."
    :quint => "{who} come level with the town hall balcony."
    :sise => "{who} keep climbing. The square has stopped breathing."
    :dos => "The children's turn. {who} scamper up, helmets on, and link arms."
    :acotxador => "{who} crouches across the dosos, small as a frog."
    :enxaneta => "{who} climbs past them all, and steps over the top..."
  })
}

// The tower as it stands, and what the player can do about it.
pub fn show(club: Club, day: Day, attempt: Climb, edit out: Page) {
  states = attempt.states(club)
  out.gap()
  drawing.draw(club, attempt.tower, states, edit out)
  blackboard.show_weakest(club, attempt.tower, states, 2, edit out)
  chance = percent(attempt.odds(club, attempt.tower))
  if attempt.is_crowned {
    out.say(
      "A hand goes up: the aleta! The square roars. But that's only half a tower, and there's a {chance} chance of getting it down.",
      :gold,
    )
    return
  }

  out.put(
    "  up: {chance} to finish the {attempt.tower.shape.name()}, for {prize(day, attempt.tower.shape)}",
    :good,
  )
  if day.lower_tower(attempt) is some(lower) {
    out.put(
      "  top: {percent(attempt.odds(club, lower))} to finish it as a {lower.shape.name()}, for {prize(day, lower.shape)}",
      :good,
    )
  }
}

// What getting a tower safely down would add: "400", or "200 more" once it has earned its half.
fn prize(day: Day, kind: Shape) -> Text {
  points = day.gain(kind, :safely_down)
  if points < kind.points() { "{points} more" } else { "{points}" }
}

// One line on the storey that has just come down.
pub fn announce_descent(club: Club, attempt: Climb, edit out: Page) {
  out.pause()
  ids = attempt.tower.storey(attempt.standing)
  if attempt.standing == 0 {
    out.say("{club.names(ids)} straighten up, and look at the sky.")
    return
  }

  states = attempt.states(club, true)
  worst = states.find_max_by(state => state.total()) else panic("somebody is still up")
  tremor = drawing.tremor(states[worst].total())
  holding = if tremor == :still {
    ""
  } else {
    " {club.name(attempt.tower.people[worst])} is {tremor.word}, but holds."
  }

  out.say(
    "{club.names(ids)} {if ids.size == 1 { "slides" } else { "slide" }} down.{holding}",
    tremor.tone,
  )
}

const comforts: List<Text> = [
  "Everyone is counted, and counted again. The children want to know if they can go again.",
  "One lost espadrille, one flattened hat, and no harm done. The square applauds anyway.",
  "Hands reach up and pass the children back to their parents, who have ice creams ready.",
  "There's a silence, and then somebody at the bottom asks whose foot this is.",
]

pub fn show_fall(club: Club, attempt: Climb, slip: Slip, edit out: Page) {
  // The one who's named, and whose wobble is accounted for, is the one who slipped.
  claim blame.calls.size == 1
  claim before blame(one) { one == club.people[attempt.tower.people[slip.at]] }
  claim blackboard.show_why(club, attempt.tower, slip.at, slip.state) called

  states = attempt.states(club, attempt.is_crowned)
  out.gap()
  drawing.draw(club, attempt.tower, states, edit out)
  one = club.people[attempt.tower.people[slip.at]]
  out.pause()
  out.say(
    "{blame(one)} The tower sighs, leans, and folds softly into the arms of the pinya.",
    :alarming,
  )
  blackboard.show_why(club, attempt.tower, slip.at, slip.state, edit out)
  out.say("{comforts[(club.year + slip.at) % comforts.size]} {one.name} gets the first hug.")
}

// A child is never said to have let go.
fn blame(one: Person) -> Text {
  claim result.contains(one.name)

  if one.age < 16 {
    "A wobble starts at {one.name}, and runs all the way down."
  } else {
    "{one.name} can't hold it."
  }
}

// What an attempt has come to. `day` doesn't include it yet.
pub fn show_result(day: Day, kind: Shape, outcome: Outcome, edit out: Page) {
  points = day.gain(kind, outcome)
  match outcome {
    :safely_down if points < kind.points() => out.say(
      "Descarregat! The {kind.name()} is safely down, for {points} more points: {kind.points()} in all.",
      :gold,
    )
    :safely_down =>
      out.say("Descarregat! The {kind.name()} is safely down, for {points} points.", :gold)
    :fell_after_crowning if points == 0 =>
      out.say("It was crowned, but you have that half already: no more points.", :uneasy)
    :fell_after_crowning =>
      out.say("It was crowned, so it counts for half: {points} points.", :uneasy)
    :fell => {}
    :called_down => show_call_down(day.may_retry, edit out)
  }
}

fn show_call_down(may_retry: Bool, edit out: Page) {
  out.say(
    "\"Avall!\" The gralles break off, and everyone climbs down in good order. The old hands nod: that's seny, good sense."
  )
  if may_retry {
    out.say("You may try once more in this round, with fresh nerves.", :good)
  }
}
