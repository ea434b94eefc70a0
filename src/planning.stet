// The commands that choose a tower, change its lineup and look it over.
part of game

// `towers` has a row for every tower, and each round in the square lists the best that are open.
type Listing = every_tower | best_for_round(Day)

// Listing towers can change the lineup on the blackboard. Each is offered with the best lineup that
// can be found for it now, and that's kept, so that the player gets the chance that they were
// shown.
fn Game.offer_towers(edit self, listing: Listing, edit out: Page) {
  chalked = @plans.current
  offers = @plans.offers(@club)
  @plans.remember(offers)
  match listing {
    :every_tower => blackboard.show_towers(@club, @plans, offers, @day, edit out)
    :best_for_round(day) => commentary.show_choices(@club, offers, day, edit out)
  }

  blackboard.warn_of_lost_places(@club, chalked, @plans.current, edit out)
}

fn Game.plan(edit self, wanted: Shape?, edit out: Page) {
  if wanted is some(chosen) { @plans.choose(@club, chosen) }
  @show_plan(edit out)
}

fn Game.replan(edit self, edit out: Page) {
  @plans.replan(@club)
  @show_plan(edit out)
}

fn Game.swap(edit self, one: Id, other: Id, edit out: Page) {
  @plans.swap(@club, one, other)
  @show_plan(edit out)
}

fn Game.show_plan(self, edit out: Page) {
  blackboard.show_plan(@club, @plans.current, @is_raining(), edit out)
}

// The tower that's standing, or else the one on the blackboard.
fn Game.tower_in_view(self) -> (Lineup, List<Wobble>) {
  // `loads` and `why` are answered from true loads, counting only the storeys that are up.
  claim result.0 == (@climb?.tower else @plans.current)
  claim wobble.have_true_loads(
    result.1,
    result.0.shape,
    result.0.weights(@club, @climb?.standing else result.0.shape.height),
  )

  if @climb is some(attempt) { return (attempt.tower, attempt.states(@club)) }
  (@plans.current, blackboard.expected(@club, @plans.current, @is_raining()))
}

fn Game.show_why(self, id: Id, edit out: Page) {
  (tower, states) = @tower_in_view()
  at = tower.people[..states.size].find(id)
    else fail Refusal { why: "{@club.name(id)} isn't in the tower." }
  blackboard.show_why(@club, tower, at, states[at], edit out)
}

fn Game.show_loads(self, edit out: Page) {
  (tower, states) = @tower_in_view()
  blackboard.show_loads(@club, tower, states, edit out)
}
