// The whole state of a game, and what each command does to it. Nothing here uses a port.
part dreaming, planning, square, sundays

import bytes { Bytes }
import random { Rng }
import ./advice
import ./blackboard { percent }
import ./climb { Climb, Outcome }
import ./club { Club, Id }
import ./command { Call, Command, Scheme }
import ./commentary
import ./dream { Dream }
import ./festival { Attempt, Day, Season }
import ./dream_page
import ./gossip
import ./lineup { Lineup }
import ./page { Page, Refusal }
import ./pairs
import ./plans { Plans }
import ./poster { Poster }
import ./rival { Rival }
import ./roster
import ./schemes
import ./shape { Shape }
import ./sketch
import ./story
import ./town
import ./winter
import ./wobble { Wobble }

pub data Game {
  rng: Rng,
  club: Club,
  plans: Plans,
  rival: Rival = Rival {},
  album: List<Poster> = [],
  seasons: List<Season> = [],
  sundays: Size = schemes.sundays_a_year,
  day: Day? = none,      // none between festivals
  climb: Climb? = none,  // the tower that's standing
  dream: Dream? = none,
}

pub Game is Bytes { is_saved = true }

pub fn Game.new(seed: Int) -> Game {
  claim result.dream is none

  var rng = random.new(seed)
  var founded = club.found(edit rng)
  town.meet_neighbours(edit founded, edit rng)
  _ = gossip.start_feud(edit founded, edit rng)

  // The club has a past: this is the tower that it built last year.
  usual = Shape { width: 3, height: 6 }
  var last_built = Plans(founded, usual).current
  last_built.put(last_built.people.size - 1, founded.star())
  last_built.build_trust(edit founded, last_built.shape.height, 20)
  Game { rng, plans: Plans(founded, usual), club: founded }
}

pub fn Game.is_over(self) -> Bool { @seasons.size == club.last_year }

pub fn Game.opening(self) -> Page {
  var out = Page {}
  story.show_opening(@club, edit out)
  out
}

// Reminds a returning player where they were.
pub fn Game.resumption(self) -> Page {
  var out = Page {}
  out.say("Welcome back to {club.town}.")
  day = @day else return out
  if @climb is some(attempt) {
    out.say("They've been holding it all this time.")
    commentary.show(@club, day, attempt, edit out)
  } else {
    commentary.show_choices(@club, @plans.offers(@club), day, edit out)
  }

  out
}

// There are no new posters, and no new attempts on the day's score.
spec fn Game.has_won_nothing_since(self, before: Game) -> Bool {
  @album == before.album
    and if before.day is some(day) {
      @has_scored(day.attempts)
    } else {
      @seasons == before.seasons and (@day is none or @has_scored([]))
    }
}

// The player's swaps are as they were, unless a festival has ended since.
spec fn Game.keeps_swaps(self, before: Game) -> Bool {
  @plans.keeps_swaps(before.plans) or @seasons.size > before.seasons.size
}

// So are all of them but those in the tower that was dreamt of.
spec fn Game.keeps_undreamt_swaps(self, before: Game) -> Bool {
  before.dream is some(dreamt) and @plans.keeps_swaps_except(before.plans, dreamt.shape)
}

// Nobody in the dream, if there is one, will be the wrong age for their place.
spec fn Game.has_right_ages(self) -> Bool { @dream?.has_right_ages(@club) else true }

// That's still so, if it was before. It is in a new game, which has no dream.
spec fn Game.keeps_right_ages(self, before: Game) -> Bool {
  not before.has_right_ages() or @has_right_ages()
}

// Anyone who has a place in the dream had that same place before.
spec fn Game.gives_no_new_place(self, before: Game) -> Bool {
  now = @dream else return true
  before.dream is some(was) and now.gives_no_new_place(was)
}

// The blackboard as it was has been compared with how it's left, to warn of any lost places.
spec fn Game.has_warned_since(self, before: Game) -> Bool {
  blackboard.warn_of_lost_places(@club, before.plans.current, @plans.current) called
}

// Answers one line from the player.
pub fn Game.respond(edit self, line: Str) -> Page {
  // Trust is for life.
  claim @club.trust.keeps(old @club.trust)

  // Whatever is typed, points and posters only come from a tower that has just ended.
  claim Game.finish_attempt.calls.size <= if old @climb is none { 0 } else { 1 }
  claim if Game.finish_attempt never called { @has_won_nothing_since(old self) }
  claim never uses Poster.new except [Game.finish_attempt]

  // A standing tower never leaves the square without being scored.
  claim if old @climb is not none and @climb is none { Game.finish_attempt called }

  // Swaps stay until the winter, unless the player changes them, rubs them out or replaces them.
  claim @keeps_swaps(old self)
    or (command.parse returned :swap(_, _) | :replan and @plans.keeps_other_swaps(old @plans))
    or (command.parse returned :plan_dream and @keeps_undreamt_swaps(old self))

  // `dream` and `cast` change nothing but the dream: nobody, no Sunday, no lineup and no luck.
  claim if command.parse returned :sketch(_, _) | :dream | :move_dream(_) | :cast(_, _) {
    identical(self, Game { ..old self, dream: @dream })
  }

  // Moving the dream never gives anyone a place that they didn't have.
  claim if command.parse returned :move_dream(_) { @gives_no_new_place(old self) }

  // Nobody has a place in the dream that will be wrong for their age.
  claim @keeps_right_ages(old self)

  var out = Page {}
  @obey(command.parse(line, @club), edit out) catch Refusal(refusal) {
    out.say(refusal.why, :uneasy)
  }

  out
}

fn Game.obey(edit self, order: Command, edit out: Page) {
  claim @club.trust.keeps(old @club.trust)
  claim Game.finish_attempt.calls.size <= if old @climb is none { 0 } else { 1 }
  claim if Game.finish_attempt never called { @has_won_nothing_since(old self) }
  claim if old @climb is not none and @climb is none { Game.finish_attempt called }
  claim @keeps_swaps(old self)
    or (order is :swap(_, _) | :replan and @plans.keeps_other_swaps(old @plans))
    or (order == :plan_dream and @keeps_undreamt_swaps(old self))
  claim if order is :sketch(_, _) | :dream | :move_dream(_) | :cast(_, _) {
    identical(self, Game { ..old self, dream: @dream })
  }

  claim if order is :move_dream(_) { @gives_no_new_place(old self) }
  claim @keeps_right_ages(old self)

  // Between winters, the blackboard only changes without that warning if the player asks it to.
  claim @plans.current == old @plans.current
    or @has_warned_since(old self)
    or order is :plan(_) | :plan_dream | :replan | :swap(_, _) | :build(_)
    or @seasons.size > old @seasons.size

  @check_is_allowed(order)
  match order {
    :help => command.show_help(edit out)
    :advice => @advise(edit out)
    :club => roster.show_members(@club, @plans.current, edit out)
    :who(id) => roster.show_person(@club, id, edit out)
    :future(year) => roster.show_future(@club, year, edit out)
    :pairs => roster.show_pairs(@club, edit out)
    :town => town.show(@club, @rival, edit out)
    :album => poster.show_album(@album, edit out)
    :poster(wanted) => poster.show_first(@album, wanted, edit out)
    :towers => @offer_towers(:every_tower, edit out)
    :plan(wanted) => @plan(wanted, edit out)
    :replan => @replan(edit out)
    :swap(one, other) => @swap(one, other, edit out)
    :why(id) => @show_why(id, edit out)
    :loads => @show_loads(edit out)
    :sketch(wanted, year) => @sketch_dream(wanted, year, edit out)
    :dream => @show_dream(edit out)
    :move_dream(year) => @move_dream(year, edit out)
    :cast(id, number) => @cast(id, number, edit out)
    :plan_dream => @plan_dream(edit out)
    :scheme(plot) => @scheme(plot, edit out)
    :festival => @start_festival(edit out)
    :build(wanted) => @build(wanted, edit out)
    :wait => @shelter(edit out)
    :home => @go_home(edit out)
    :call(:carry_on) if @climb is none => {}
    :call(call) => @direct(call, edit out)
  }
}

fn Game.check_is_allowed(self, order: Command) {
  if @climb is not none and not order.is_allowed_in_climb() {
    fail Refusal { why: "Not with people in the air! Go `up`, or come `down`." }
  }

  if @is_over() and not order.is_allowed_after_the_end() {
    fail Refusal { why: "Your thirty years are done. Someone else has the whistle now." }
  }
}

fn Game.next_year(edit self, edit out: Page) {
  claim @club.trust.keeps(old @club.trust)
  claim @club.has_only_aged(old @club, 1)
  claim @keeps_right_ages(old self)

  out.heading("Year {@club.year + 1} of {club.last_year}: the winter's news")
  winter.pass(edit @club, edit @rng, edit out)
  @sundays = schemes.sundays_a_year
  if @rival.plot(edit @rng) is some(revenge) {
    rival.take_revenge(revenge, edit @club, edit @sundays, edit @rng, edit out)
  }

  town.meet_neighbours(edit @club, edit @rng)
  winter.warn_of_restlessness(@club, edit out)
  if edit @dream is some(kept) { kept.pass_winter(@club, edit out) }
  @plans = Plans(@club, @plans.current.shape)
}

// The line that says where things stand, and asks for the next command.
pub fn Game.prompt(self) -> Text {
  if @is_over() { return "[The end] album, who NAME or quit?" }
  if @day is some(day) and @climb is some(attempt) {
    top = if day.lower_tower(attempt) is none { "" } else { "top, " }
    steady = if attempt.has_steadied { "" } else { "steady NAME, " }
    choices = if attempt.is_crowned {
      "{steady}why NAME or down"
    } else {
      "up, go, {top}{steady}why NAME or down"
    }

    return "[{attempt.standing} of {attempt.tower.shape.height} storeys] {choices}?"
  }

  if @day is some(day) {
    wait = if day.is_raining { "wait, " } else { "" }
    return "[Round {day.round}, {festival.score(day.attempts)} to {festival.score(day.rivals)}] build W H, plan, {wait}home or help?"
  }

  "[Year {@club.year}, {@sundays.with_noun("Sunday", "Sundays")} free, planning a {@plans.current.shape.name()}] advice, plan, festival or help?"
}
