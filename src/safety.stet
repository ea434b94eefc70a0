// What the club won't ask of anyone, however much the player wants the tower.
import ./club { Club, Id }
import ./lineup { Lineup }
import ./page { Refusal }
import ./person { kilos }
import ./shape { Role, Shape }
import ./wobble { Wobble }

// Everyone is the right age for their place, and under at most half as much again as they can bear.
pub spec fn suits_everyone(club: Club, tower: Lineup, states: [Wobble]) -> Bool {
  every at, state in states {
    role = tower.shape.role(tower.shape.place(at).storey)
    role.youngest <= club.people[tower.people[at]].age <= role.oldest
      and 2 * state.load <= 3 * state.capacity
  }
}

pub fn is_too_much(load: Int, capacity: Int) -> Bool { load * 2 > capacity * 3 }

pub fn is_overloaded(state: Wobble) -> Bool { is_too_much(state.load, state.capacity) }

pub fn check_crowd(club: Club, wanted: Shape) {
  claim succeeds == (club.crowd >= shape.crowd_needed(wanted.height))

  needed = shape.crowd_needed(wanted.height)
  if club.crowd < needed {
    fail Refusal {
      why: "It takes a pinya of {needed} to catch {wanted.height} storeys, and you have {club.crowd}.",
    }
  }
}

pub fn check_age(club: Club, id: Id, role: Role) {
  age = club.people[id].age
  if not role.suits(age) {
    fail Refusal { why: "{club.name(id)} is {age}, and {age_limit(role, age)}." }
  }
}

// The limit that someone of the wrong age has run into.
pub fn age_limit(role: Role, age: Int) -> Text {
  limit = if age < role.youngest {
    "at least {role.youngest}"
  } else {
    "no older than {role.oldest}"
  }

  "to be {role.one} you must be {limit}"
}

// Every tower is checked before it's built in the square.
pub fn check(club: Club, tower: Lineup) {
  // It refuses the unsafe, and nothing else.
  claim succeeds
    == (club.crowd >= shape.crowd_needed(tower.shape.height)
      and suits_everyone(club, tower, wobble.at_full_height(club, tower)))

  check_crowd(club, tower.shape)
  check_people(club, tower)
}

// This is enough for a rehearsal, where there's a net to do the catching.
pub fn check_people(club: Club, tower: Lineup) {
  claim succeeds == suits_everyone(club, tower, wobble.at_full_height(club, tower))

  // No child is ever at the bottom, no small one is in the trunk, and only children are on top.
  claim if succeeds {
    every at, id in tower.people {
      storey = tower.shape.place(at).storey
      age = club.people[id].age
      (storey > 0 or age >= 18)
        and if storey < tower.shape.height - 3 { age >= 11 } else { 6 <= age <= 15 }
    }
  }

  states = wobble.at_full_height(club, tower)
  for at, place in tower.shape.places() {
    id = tower.people[at]
    check_age(club, id, tower.shape.role(place.storey))
    state = states[at]
    if is_overloaded(state) {
      fail Refusal {
        why: "{club.name(id)} would be under {kilos(state.load)} kg, and is good for {kilos(state.capacity)}. The club won't ask that of anyone.",
      }
    }
  }
}

pub fn can_rehearse(club: Club, tower: Lineup) -> Bool {
  check_people(club, tower) catch Refusal(_) { return false }
  true
}
