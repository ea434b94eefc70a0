// What the club won't ask of anyone, however much the player wants the tower.
import ./club { Club, Id }
import ./lineup { Lineup }
import ./page { Refusal }
import ./person { kilos }
import ./shape { Role, Shape }
import ./wobble { Stage, Wobble }

pub fn is_overloaded(state: Wobble) -> Bool { state.load * 2 > state.capacity * 3 }

pub fn check_crowd(club: Club, wanted: Shape) {
  needed = shape.crowd_needed(wanted.height)
  if club.crowd < needed {
    fail Refusal {
      why: "It takes a pinya of {needed} to catch {wanted.height} storeys, and you have {club.crowd}.",
    }
  }
}

pub fn check_age(club: Club, id: Id, role: Role) {
  age = club.people[id].age
  if not role.suits(age) {
    limit = if age < role.youngest {
      "at least {role.youngest}"
    } else {
      "no older than {role.oldest}"
    }

    fail Refusal { why: "{club.name(id)} is {age}, and to be {role.one} you must be {limit}." }
  }
}

// Every tower is checked before it's built in the square.
pub fn check(club: Club, tower: Lineup) {
  check_crowd(club, tower.shape)
  check_people(club, tower)
}

// This is enough for a rehearsal, where there's a net to do the catching.
pub fn check_people(club: Club, tower: Lineup) {
  at_the_top = wobble.wobbles(club, tower, Stage { standing: tower.shape.height }, false)
  for at, place in tower.shape.places() {
    id = tower.people[at]
    check_age(club, id, tower.shape.role(place.storey))
    state = at_the_top[at]
    if is_overloaded(state) {
      fail Refusal {
        why: "{club.name(id)} would be under {kilos(state.load)} kg, and is good for {kilos(state.capacity)}. The club won't ask that of anyone.",
      }
    }
  }
}
