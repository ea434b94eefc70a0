// The commands that spend the Sundays between festivals, and Remei's advice on them.
part of game

fn Game.scheme(edit self, plot: Scheme, edit out: Page) {
  claim @club.trust.keeps(old @club.trust)
  claim @plans.keeps_swaps(old @plans)
  claim @keeps_right_ages(old self)

  if @day is not none {
    fail Refusal { why: "It's too late for that. The gralles are playing!" }
  }

  if @sundays < plot.cost() {
    fail Refusal {
      why: if @sundays == 0 {
        "There are no Sundays left. It's time for the `festival`."
      } else {
        "That takes {plot.cost()} Sundays, and you have {@sundays}."
      },
    }
  }

  tower = @plans.current
  before = wobble.odds(@club, tower, false)
  match plot {
    :rehearse => schemes.rehearse(edit @club, tower, edit out)
    :pair(one, other) => pairs.form(edit @club, one, other, edit out)
    :invite(id) => town.invite(edit @club, id, edit out)
    :flat(id) => @rival.poach(edit @club, id, edit out)
    :peace => @rival.make_peace(edit out)
    :train => schemes.train(edit @club, tower, edit out)
    :feast => schemes.feast(edit @club, edit @rng, edit out)
    :lunch(one, other) => schemes.lunch(edit @club, one, other, edit @rng, edit out)
  }

  @sundays -= plot.cost()
  @plans.refresh(@club)
  (was, now) = (percent(before), percent(wobble.odds(@club, @plans.current, false)))
  if was != now {
    out.say("The {tower.shape.name()} on the blackboard goes from {was} to {now}.", :good)
  }

  blackboard.warn_of_lost_places(@club, tower, @plans.current, edit out)
}

fn Game.advise(self, edit out: Page) {
  if @day is none {
    advice.suggest(@club, @plans, @rival, @sundays).show(edit out)
  } else {
    out.say(
      "Remei is in the pinya, with her face in somebody's back. \"Mmf,\" she says. \"And if you don't like the look of it, bring it down.\""
    )
  }
}
