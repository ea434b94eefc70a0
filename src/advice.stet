// Remei's advice: one sensible use for the next Sunday. A careful player can do better.
import ./club { Club, Id }
import ./lineup { Lineup }
import ./page { Page, Refusal }
import ./pairs
import ./plans { Plans }
import ./rival { Rival }
import ./safety
import ./shape { Shape }
import ./wobble

// Remei's rules of thumb. They only decide what she suggests.
const worrying_grudge = 3    // With this much, three winters in four bring a revenge.
const hopeful_chance = 0.2   // A tower with more than this is worth growing the pinya for.
const reliable_chance = 0.7  // A tower with this much needs no more work.
const fit_enough = 15        // for a trunk, on average. It's half of the most that training gives.
const enough_bearers = 21    // The trunk of a 3 de 9 takes 18, which leaves three to spare.

// A rival's climber is worth two Sundays and a grudge if they have more than this percentage of the
// weakest baix's strength.
const percent_worth_poaching = 140

// A pair is worth a Sunday if it has this many `missing_trust_years`, as two strangers with two
// good years do.
const worth_pairing = 200

pub data Tip { words: Text, commands: List<Text> }

pub fn Tip.show(self, edit out: Page) {
  out.say("Remei puts down her knitting. \"{@words}\"")
  out.say("Try {@commands.map(line => "`{line}`").join(", then ")}.", :good)
}

pub fn suggest(club: Club, plans: Plans, them: Rival, sundays: Int) -> Tip {
  if sundays == 0 {
    return Tip { words: "You've done what you can. Iron your trousers.", commands: ["festival"] }
  }

  goal = next_goal(club, plans)
  if club.feuds.first_where(feud => goal.people.has(feud.one) and goal.people.has(feud.other))
      is some(feud) {
    return Tip {
      words: "You can't build on people who aren't speaking.",
      commands: ["lunch {club.name(feud.one)} {club.name(feud.other)}"],
    }
  }

  if them.grudge >= worrying_grudge and club.has_winter_ahead() {
    return Tip { words: "They're up to something over there. Go and be nice.", commands: ["peace"] }
  }

  chance = wobble.odds(club, goal, false)
  if club.crowd < shape.crowd_needed(goal.shape.height) and chance > hopeful_chance {
    return Tip {
      words: "You've the climbers for a {goal.shape.name()}, but not the pinya. Feed people.",
      commands: ["feast"],
    }
  }

  states = wobble.at_full_height(club, goal)
  is_weak = states.sum(state => state.strain) > states.sum(state => state.sway)
  if sundays == 4 and recruit(club, goal, is_weak) is some(tip) { return tip }
  if sundays >= 3 and best_pair(club, goal) is some((upper, lower)) {
    return Tip {
      words: "{club.name(upper)} will be the right weight for {club.name(lower)} for {pairs.good_years_until_outgrown(club, upper, lower).size} years. Start them now.",
      commands: ["pair {club.name(upper)} {club.name(lower)}"],
    }
  }

  bearers = goal.trunk_people()
  if is_weak and bearers.sum(id => club.people[id].fitness) < fit_enough * bearers.size {
    return Tip {
      words: "Those backs aren't ready for a {goal.shape.name()}.",
      commands: [plan(goal.shape), "train"],
    }
  }

  if safety.can_rehearse(club, goal) {
    return Tip {
      words: "There's no secret. You do it again, and then again.",
      commands: [plan(goal.shape), "rehearse"],
    }
  }

  Tip { words: "When in doubt, feed people.", commands: ["feast"] }
}

fn plan(wanted: Shape) -> Text { "plan {wanted.width} {wanted.height}" }

// The lowest tower of three that the club can't rely on yet, or the tallest that it can fill.
fn next_goal(club: Club, plans: Plans) -> Lineup {
  var goal = plans.current
  for height in 6..=9 {
    goal = plans.lineup_for(club, Shape { width: 3, height }) catch Refusal(_) { break }
    if club.crowd < shape.crowd_needed(height) or wobble.odds(club, goal, false) < reliable_chance {
      break
    }
  }

  goal
}

fn recruit(club: Club, goal: Lineup, is_weak: Bool) -> Tip? {
  weakest_baix =
    goal.storey(0).map(id => club.people[id].strength()).min() else panic("a tower has baixos")
  baker = club.with_standing(:rival).max_by(id => club.people[id].strength())
  if is_weak
      and baker is some(id)
      and club.people[id].strength() > weakest_baix * percent_worth_poaching / 100 {
    return Tip {
      words: "Have you seen the shoulders on {club.name(id)}? Wasted, over there.",
      commands: ["flat {club.name(id)}"],
    }
  }

  // These are old enough for the trunk, and have years in it ahead of them.
  bearers = club.members().count(id => 12 <= club.people[id].age <= 45)
  if bearers >= enough_bearers { return none }
  newcomer = try club.with_standing(:neighbour)
    .filter(id => club.people[id].age >= 11)
    .max_by(id => club.people[id].sinew)
  Tip {
    words: "Nine storeys take twenty-two people, and some to spare.",
    commands: ["invite {club.name(newcomer)}"],
  }
}

// The joint that has the most to gain from years of Fridays.
fn best_pair(club: Club, goal: Lineup) -> (Id, Id)? {
  var joints = List<(Id, Id)>()
  for place in goal.shape.places() {
    upper = goal.at(place)
    for lower in goal.beneath(place) {
      is_free = club.people[upper].practises_on is none and pairs.rider(club, lower) is none
      if is_free
          and pairs.fits(club, upper, lower, 0)
          and missing_trust_years(club, upper, lower) >= worth_pairing {
        joints.push((upper, lower))
      }
    }
  }

  joints.max_by(((upper, lower)) => missing_trust_years(club, upper, lower))
}

// How much two people stand to gain as a pair: the trust that they lack today, times the good years
// in which they could use it.
fn missing_trust_years(club: Club, upper: Id, lower: Id) -> Int {
  pairs.good_years_until_outgrown(club, upper, lower).size
    * (100 - club.trust.between(upper, lower))
}
