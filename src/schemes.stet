// What the player can do with a free Sunday.
import random { Rng }
import ./club { Club, Id, pick }
import ./gossip
import ./lineup { Lineup }
import ./page { Page, Refusal }
import ./safety

pub const sundays_a_year = 4

pub fn rehearse(edit club: Club, tower: Lineup, edit out: Page) {
  claim if succeeds { safety.check_people(old club, tower) returned _ }
  claim club.trust.keeps(old club.trust)
  claim if succeeds {
    tower.has_gained(old club.trust, club.trust, tower.shape.height, 2)
  }

  safety.check_people(club, tower)
  tower.build_trust(edit club, tower.shape.height, 2)
  for id in tower.people {
    club.people[id].practise(2)
    club.people[id].last_placed = club.year
  }

  out.say(
    "You rehearse the {tower.shape.name()} in the old wine cooperative, under the net, until the swallows go to bed. Every joint gains trust, and everyone a little balance."
  )
}

const peak_fitness = 30

pub fn train(edit club: Club, tower: Lineup, edit out: Page) {
  bearers = tower.trunk_people()
  if bearers.all(id => club.people[id].fitness >= peak_fitness) {
    fail Refusal { why: "That trunk is as fit as flesh can be." }
  }

  for id in bearers {
    club.people[id].fitness = min(club.people[id].fitness + 6, peak_fitness)
  }

  out.say(
    "The trunk of the {tower.shape.name()} carries the whole grape harvest down the hill, and some of it back up. They're all stronger for it."
  )
}

const menus: List<Text> = [
  "a mountain of calçots and a bathtub of romesco",
  "a paella that has to be stirred with an oar",
  "four thousand snails",
  "sardines, with havaneres sung until two",
  "chestnuts and sweet wine",
]

pub fn feast(edit club: Club, edit rng: Rng, edit out: Page) {
  recruits = rng.between(10, 16)
  club.crowd += recruits
  out.say(
    "You feed the town {pick(edit rng, menus)}. By dessert, {recruits} more people have promised to join the pinya, which makes {club.crowd}."
  )
}

// Seats two people together, to end a feud or to start a courtship.
pub fn lunch(edit club: Club, one: Id, other: Id, edit rng: Rng, edit out: Page) {
  club.check_two_members(one, other)
  both = club.names([one, other])
  if club.feuds.find_where(feud => feud.enemy_of(one) == other) is some(at) {
    club.trust.build(one, other, 10)
    feud = club.feuds.remove(at)
    ending = pick(edit rng, reconciliations)
    out.say(
      "You seat {both} together, with one porró between them. They thrash out the matter of {feud.over}. {ending}",
      :good,
    )
  } else if gossip.could_marry(club, one, other)
      and club.courting is none
      and club.has_winter_ahead() {
    club.courting = (one, other)
    out.say(
      "You seat {both} together, and are called away. They're still there when the chairs are stacked. Better air your good jacket.",
      :good,
    )
  } else {
    fail Refusal { why: "{both} have no feud to mend, and there's no match to be made just now." }
  }
}

const reconciliations: List<Text> = [
  "By the coffee they're in tears, and each insists that the other was right.",
  "They agree that it was really the mayor's fault, and shake hands.",
  "A bread roll is thrown. Then another. Then they're laughing too hard to go on.",
  "They find that they're both furious with you for the seating, and it brings them together.",
]
