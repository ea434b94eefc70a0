// The commands that make, show, change and chalk up the dream.
part of game

fn Game.dreamt(self) -> Dream {
  @dream else fail Refusal { why: "You have no dream. Try `dream 3 9 30`." }
}

fn Game.sketch_dream(edit self, wanted: Shape, year: Int, edit out: Page) {
  @dream = sketch.propose(@club, wanted, year)
  @show_dream(edit out)
}

fn Game.show_dream(self, edit out: Page) { dream_page.show(@club, @dreamt(), edit out) }

fn Game.move_dream(edit self, year: Int, edit out: Page) {
  var moved = @dreamt()
  moved.move_to(@club, year, edit out)
  @dream = moved
  @show_dream(edit out)
}

fn Game.cast(edit self, id: Id, number: Int, edit out: Page) {
  var recast = @dreamt()
  recast.cast(@club, id, number)
  @dream = recast
  @show_dream(edit out)
}

fn Game.plan_dream(edit self, edit out: Page) {
  @plans.chalk_up(@dreamt().lineup_today(@club))
  @show_plan(edit out)
}
