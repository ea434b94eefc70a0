// Proposes a lineup. It thinks only of today, and leaves the years ahead to the player.
import ./club { Club, Id }
import ./lineup { Lineup }
import ./page { Refusal }
import ./person { Person }
import ./safety
import ./shape { Place, Shape }
import ./wobble

pub fn propose(club: Club, wanted: Shape) -> Lineup {
  claim if succeeds { result.shape == wanted }

  propose_around(club, wanted, List<Id?>.filled(wanted.headcount(), none))
}

// Everyone who was given a place is in it.
spec fn has_in_place(people: [Id], given: [Id?]) -> Bool {
  people.size == given.size and every at, holder in given { holder is none or holder == people[at] }
}

// Proposes a lineup around people who have their places already. `given` is in a lineup's order.
pub fn propose_around(club: Club, wanted: Shape, given: [Id?]) -> Lineup {
  require given.size == wanted.headcount()

  claim if succeeds {
    result.shape == wanted and has_in_place(result.people, given)
  }

  improve(club, first_draft(club, wanted, given), given.filter_map(id => id))
}

spec fn keeps_pinned(before: Lineup, after: Lineup, pinned: [Id]) -> Bool {
  after.shape == before.shape and every at, id in before.people {
    if pinned.has(id) { after.people[at] == id }
  }
}

// Tries moves until none of them helps. Those who are `pinned` stay where they are.
pub fn improve(club: Club, take draft: Lineup, pinned: [Id] = []) -> Lineup {
  claim result.shape == (old draft).shape
  claim keeps_pinned(old draft, result, pinned)

  var best = draft
  var best_cost = cost(club, best)
  members = club.members()
  loop {
    cost_before = best_cost
    for at, place in best.shape.places() {
      for id in members {
        if not can_move(club, best, id, place, pinned) { continue }
        var trial = copy best
        trial.put(at, id)
        var trial_cost = cost(club, trial)
        if trial_cost >= best_cost and bring_partners(club, edit trial, place, pinned) {
          trial_cost = cost(club, trial)
        }

        if trial_cost < best_cost {
          best = trial
          best_cost = trial_cost
        }
      }
    }

    if best_cost == cost_before { return best }
  }
}

// Puts someone's standing partner under them, and that partner's under that, since a move that
// splits a pair seldom pays by itself. Returns whether anyone moved.
fn bring_partners(club: Club, edit tower: Lineup, from: Place, pinned: [Id]) -> Bool {
  claim keeps_pinned(old tower, tower, pinned)

  var place = from
  while place.storey > 0 {
    partner = club.people[tower.at(place)].practises_on else break
    below = Place { storey: place.storey - 1, column: tower.shape.footing(place).0 }
    if not can_move(club, tower, partner, below, pinned) { break }
    tower.put(tower.shape.index(below), partner)
    place = below
  }

  place != from
}

// The lightest go on top. But a light child may be the only one old enough for a place further
// down, and then the youngest go on top, which fills the tower if anything does.
fn first_draft(club: Club, wanted: Shape, given: [Id?]) -> Lineup {
  fill(club, wanted, given, one => one.weight()) catch Refusal(_) {
    fill(club, wanted, given, one => one.age)
  }
}

// The smallest by `size` go on top, and the strongest at the bottom.
fn fill(club: Club, wanted: Shape, given: [Id?], size: fn(Person) -> Int) -> Lineup {
  require given.size == wanted.headcount()

  claim if succeeds {
    result.shape == wanted and has_in_place(result.people, given)
  }

  var free = club.members().filter(id => not given.has(id)), chosen = copy given
  base = min(wanted.trunk(), 3)

  // The places with the strictest ages are filled first: the children's, from the top down, and
  // then the base, from the ground up. The rest of the trunk comes last, from the top down.
  in_order = wanted.places().sorted_by(place => {
    if place.storey >= wanted.trunk() {
      (0, -place.storey)
    } else if place.storey < base {
      (1, place.storey)
    } else {
      (2, -place.storey)
    }
  })

  for place in in_order {
    invariant chosen.size == given.size
      and every at, holder in given { holder is none or holder == chosen[at] }

    if given[wanted.index(place)] is not none { continue }
    role = wanted.role(place.storey)
    id = free.filter(each => role.suits(club.people[each].age)).min_by(each => {
      if place.storey < base { -club.people[each].strength() } else { size(club.people[each]) }
    })
      else fail Refusal {
        why: "There aren't enough people for a {wanted.name()}: nobody is left to be {role.one}.",
      }

    free.retain(each => each != id)
    chosen[wanted.index(place)] = id
  }

  people = chosen.map(id => id else panic("each place got someone"))
  Lineup.of(wanted, people) else panic("each of them was free")
}

// Whether it's worth trying someone in a place, given that its holder would take theirs.
fn can_move(club: Club, tower: Lineup, id: Id, place: Place, pinned: [Id]) -> Bool {
  mover = club.people[id]
  holder = club.people[tower.at(place)]
  id != tower.at(place)
    and (mover.weight() - holder.weight()).abs() <= 250
    and tower.shape.role(place.storey).suits(mover.age)
    and (tower.role_of(id)?.suits(holder.age) else true)
    and not pinned.has(id)
    and not pinned.has(tower.at(place))
}

// One bad wobble is worse than several small ones, and an overload is worst of all.
fn cost(club: Club, tower: Lineup) -> Int {
  var sum = 0
  for at, state in wobble.at_full_height(club, tower) {
    worry = max(state.total() + wobble.usual_nerves(club.people[tower.people[at]]) - 10, 0)
    sum += worry * worry * worry
    if safety.is_overloaded(state) { sum += 1_000_000 }
  }

  sum
}
