// The commands of festival day.
part of game

// These are the attempts that count for the day: so far, or in its tally if it has just ended.
spec fn Game.has_scored(self, attempts: [Attempt]) -> Bool {
  if @day is some(day) {
    day.attempts == attempts
  } else {
    @seasons.last()?.ours == shape.all().sum(kind => festival.earned(attempts, kind))
  }
}

fn Game.today(self) -> Day {
  @day else fail Refusal { why: "That's for the day itself. `festival` starts it." }
}

fn Game.is_raining(self) -> Bool { @day?.is_raining else false }

fn Game.start_festival(edit self, edit out: Page) {
  claim @club.trust.keeps(old @club.trust)
  claim @keeps_swaps(old self)
  claim @keeps_right_ages(old self)
  claim @has_won_nothing_since(old self)

  if @day is not none {
    fail Refusal { why: "You're in the square already. Try `build`." }
  }

  day = Day(edit @rng)
  commentary.open_day(@club, day, edit out)
  @move_on(day, edit out)
}

fn Game.build(edit self, wanted: Shape?, edit out: Page) {
  // A tower goes up with the player's swaps in it.
  claim if succeeds {
    @climb is some(started) and (old @plans).respects_swaps(started.tower)
  }

  day = @today()
  var chalked = copy @plans
  if wanted is some(chosen) { chalked.choose(@club, chosen) }
  day.check_is_new(chalked.current.shape)
  attempt = Climb(@club, chalked.current, day.is_raining, edit @rng)
  @plans = chalked
  out.heading("{attempt.tower.shape.name()}")
  commentary.announce(@club, attempt, edit out)
  commentary.show(@club, day, attempt, edit out)
  @climb = attempt
}

// Answers a command that's given while a tower is standing.
fn Game.direct(edit self, call: Call, edit out: Page) {
  claim @club.trust.keeps(old @club.trust)
  claim @keeps_swaps(old self)
  claim @keeps_right_ages(old self)
  claim Game.finish_attempt.calls.size <= if old @climb is none { 0 } else { 1 }
  claim if Game.finish_attempt never called { @has_won_nothing_since(old self) }
  claim if old @climb is not none and @climb is none { Game.finish_attempt called }

  // Full points only ever go to the very tower that the player had already seen crowned.
  claim before Game.finish_attempt(_, ended, outcome) {
    if outcome == :safely_down {
      old @climb is some(standing) and standing.is_crowned and ended.tower == standing.tower
    }
  }

  // Calling a tower down before the top is always safe.
  claim if call == :down
      and old @climb is some(standing)
      and not standing.is_crowned
      and standing.outcome() is none {
    Game.finish_attempt(outcome: :called_down) called and Climb.rise never called
  }

  var attempt = @climb
    else fail Refusal { why: "No tower is standing. On festival day, `build` starts one." }
  reached_before = attempt.standing
  match call {
    :steady(id) => {
      attempt.steady(id)
      out.say("\"{@club.name(id)}. Breathe. We've got you.\"")
    }
    :top => {
      if attempt.lower_tower() is some(lower) { @today().check_is_new(lower.shape) }
      attempt.settle_for_less()
      @rise(edit attempt, edit out)
    }
    :up | :go if attempt.is_crowned => fail Refusal {
      why: "There's only sky up there. Bring it `down`.",
    }
    :up => @rise(edit attempt, edit out)
    :go => @keep_rising(edit attempt, edit out)
    :down | :carry_on if attempt.is_crowned => @descend(edit attempt, edit out)
    :carry_on => @rise(edit attempt, edit out)
    :down => attempt.call_down()
  }

  if attempt.outcome() is some(outcome) {
    @climb = none
    @finish_attempt(attempt, outcome, max(reached_before, attempt.standing), edit out)
  } else {
    commentary.show(@club, @today(), attempt, edit out)
    @climb = attempt
  }
}

fn Game.rise(edit self, edit attempt: Climb, edit out: Page) {
  attempt.rise(@club, edit @rng)
  commentary.announce(@club, attempt, edit out)
}

// Goes on until the tower is crowned, or there's bad news for the player to think about.
fn Game.keep_rising(edit self, edit attempt: Climb, edit out: Page) {
  hoped = attempt.odds(@club, attempt.tower)
  loop {
    @rise(edit attempt, edit out)
    if attempt.outcome() is not none or attempt.is_crowned { return }
    if attempt.odds(@club, attempt.tower) < hoped * 0.9 {
      out.say("You don't like the look of that, and hold up a hand.", :uneasy)
      return
    }
  }
}

fn Game.descend(edit self, edit attempt: Climb, edit out: Page) {
  while attempt.outcome() is none {
    attempt.lower(@club, edit @rng)
    if attempt.slip is none { commentary.announce_descent(@club, attempt, edit out) }
  }
}

fn Game.finish_attempt(edit self, attempt: Climb, outcome: Outcome, reached: Int, edit out: Page) {
  proved require attempt.outcome() == outcome

  claim @club.trust.keeps(old @club.trust)
  claim @keeps_swaps(old self)
  claim @keeps_right_ages(old self)

  // The attempt is scored just as it ended, and the earlier ones stand.
  claim if old @day is some(day) {
    succeeds and @has_scored(day.attempts + [Attempt { shape: attempt.tower.shape, outcome }])
  }

  // Everyone who stood on someone has gained trust in them.
  claim if succeeds {
    attempt.tower.has_gained(old @club.trust, @club.trust, reached, 1)
  }

  // Everyone goes on to the next round, or to the winter, as sound as they were.
  claim before Game.move_on(now, _) { festival.are_unharmed(old @club.people, now.club.people) }
  claim if @day is not none { festival.are_unharmed(old @club.people, @club.people) }

  // A fall is always explained, by the slip that caused it.
  claim if succeeds and attempt.slip is some(slip) {
    commentary.show_fall(old @club, attempt, slip) called
  }

  // There's a poster if it's safely down, and otherwise nothing is printed or kept.
  claim if succeeds {
    Poster.show.calls.size == if outcome == :safely_down { 1 } else { 0 }
  }

  claim if outcome != :safely_down { @album == old @album }
  claim if succeeds and outcome == :safely_down {
    @album.any(kept => kept.shape == attempt.tower.shape)
  }

  claim before Poster.new(members, tower, _) {
    tower == attempt.tower and members.people == old @club.people
  }

  claim (old @album).is_prefix_of(@album)

  var day = @today()
  tower = attempt.tower
  if attempt.slip is some(slip) { commentary.show_fall(@club, attempt, slip, edit out) }
  commentary.show_result(day, tower.shape, outcome, edit out)
  if outcome == :safely_down { @celebrate(tower, edit out) }
  festival.take_to_heart(edit @club, tower, reached, outcome)
  day.record(Attempt { shape: tower.shape, outcome })
  @move_on(day, edit out)
}

fn Game.celebrate(edit self, tower: Lineup, edit out: Page) {
  printed = Poster(@club, tower, not @album.any(each => each.shape == tower.shape))
  printed.show(edit out)
  if printed.is_first { @album.push(printed) }
}

fn Game.shelter(edit self, edit out: Page) {
  var day = @today()
  day.shelter(edit @rng)
  out.say(
    if day.is_raining {
      "You wait under the arcades. It only rains harder."
    } else {
      "You wait under the arcades, and the sun comes out. The cobbles steam."
    }
  )
  @move_on(day, edit out)
}

fn Game.move_on(edit self, take day: Day, edit out: Page) {
  claim @club.trust.keeps(old @club.trust)
  claim @keeps_swaps(old self)
  claim @keeps_right_ages(old self)
  claim succeeds and @has_scored((old day).attempts) and @album == old @album
  claim if not (old day).is_over() { @day is not none and @seasons == old @seasons }
  claim if @day is not none { @club.people == old @club.people }

  @day = day
  if day.is_over() { return @go_home(edit out) }

  var today = day
  commentary.open_round(today, edit out)
  if today.rivals.size < today.round {
    theirs = @rival.perform(today.round, today.is_raining, edit @rng)
    commentary.report_rival(theirs, edit out)
    today.rivals.push(theirs)
  }

  @offer_towers(:best_for_round(today), edit out)
  @day = today
}

fn Game.go_home(edit self, edit out: Page) {
  claim @club.trust.keeps(old @club.trust)
  claim @keeps_swaps(old self)
  claim @keeps_right_ages(old self)
  claim if old @day is some(day) { succeeds and @day is none and @has_scored(day.attempts) }
  claim @album == old @album

  var day = @today()
  for round in day.rivals.size + 1..=festival.rounds {
    day.rivals.push(@rival.perform(round, day.is_raining, edit @rng))
  }

  season = Season { ours: festival.score(day.attempts), theirs: festival.score(day.rivals) }
  commentary.close_day(@club, day, season, edit out)
  if season.is_won() { @club.crowd += 4 }
  @rival.take_result(season.is_won(), edit @rng)
  @seasons.push(season)
  @day = none
  if @dream?.year == @club.year { @dream = none }
  if @is_over() {
    story.show_ending(@club, @album, @seasons, edit out)
  } else {
    @next_year(edit out)
  }
}
