// Proposes the people for a new dream.
import ./club { Club, Id }
import ./dream { Dream }
import ./names
import ./person { kilos }
import ./safety
import ./shape { Shape }

// Fills the places from the top, since a load depends only on those above.
pub fn propose(club: Club, wanted: Shape, year: Int) -> Dream {
  claim if succeeds { result.has_right_ages(club) }

  var draft = Dream(club, wanted, year)
  then = draft.foresee(club)
  alphabetical = club.ids().sorted_by(id => names.key(club.name(id)))
  for at in reverse 0..wanted.headcount() {
    role = draft.role(at)
    candidates = alphabetical.filter(id => {
      not draft.people.has(id)
        and draft.suits(club, id, at)
        and (role == :baix or kilos(then.people[id].weight()) <= shape.usual_kilos(role))
    })

    if choose(then, draft, at, candidates) is some(id) { draft.fill(id, at) }
  }

  draft
}

// Ties go to the first of the candidates.
fn choose(then: Club, draft: Dream, at: Int, candidates: [Id]) -> Id? {
  load = draft.loads(then)[at]
  riders = List
    .filled_by(draft.people.size, above => above)
    .filter(above => draft.beneath(above).has(at))
    .filter_map(above => draft.people[above])
  good = candidates.filter(id => load <= draft.capacity(then.people[id], at))
  if not good.is_empty() {
    return good.min_by(
      id => (-riders.sum(rider => then.trust.between(rider, id)), then.people[id].weight())
    )
  }

  candidates
    .filter(id => not safety.is_too_much(load, draft.capacity(then.people[id], at)))
    .min_by(id => -then.people[id].strength())
}
