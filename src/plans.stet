// The tower that's chalked on the blackboard, and the other lineups that the player has seen this
// year. They're kept because the planner, starting afresh, may well not find them again.
import bytes { Bytes }
import ./club { Club, Id }
import ./lineup { Lineup }
import ./page { Refusal }
import ./planner
import ./safety
import ./shape { Shape }
import ./wobble

pub type Plans {
  pub readonly current: Lineup,
  by_hand: List<Lineup> = [],
  set_aside: List<Lineup> = [],  // at most one of each shape, apart from the current one's
}
  // The blackboard shows a tower just as the player left it, if they've had a hand in it.
  claim every tower in @by_hand {
    if tower.shape == @current.shape { tower == @current }
  }

  // There's only one such lineup for each tower.
  // allow(slow-guard): there are fifteen kinds of tower.
  claim every one in @by_hand {
    every other in @by_hand {
      if one.shape == other.shape { one == other }
    }
  }

  // Only the player can change one, or rub it out.
  claim every method except [swap, replan, chalk_up] { @keeps_swaps(old self) }
  claim every method except [chalk_up] { @keeps_other_swaps(old self) }

pub Plans is Bytes

// Every lineup that had a swap in it is as it was.
pub spec fn Plans.keeps_swaps(self, before: Plans) -> Bool { @by_hand == before.by_hand }

// So is every one but that of this shape.
pub spec fn Plans.keeps_swaps_except(self, before: Plans, changed: Shape) -> Bool {
  every made in before.by_hand { made.shape == changed or @by_hand.has(made) }
}

// So is every one but that which was on the blackboard.
pub spec fn Plans.keeps_other_swaps(self, before: Plans) -> Bool {
  @keeps_swaps_except(before, before.current.shape)
}

// If the player has made swaps in a tower of this shape, this is the lineup that they made.
pub spec fn Plans.respects_swaps(self, tower: Lineup) -> Bool {
  every made in @by_hand {
    if made.shape == tower.shape { made == tower }
  }
}

const simplest = Shape { width: 3, height: 5 }

// Starts with a clean blackboard, and the tower that's wanted if there are people enough.
pub fn Plans.new(club: Club, wanted: Shape) -> Plans {
  current = planner.propose(club, wanted) catch Refusal(_) {
    planner.propose(club, simplest) catch Refusal(_) {
      panic("the club always has enough for a 3 de 5")
    }
  }

  Plans { current }
}

pub fn Plans.choose(edit self, club: Club, wanted: Shape) {
  chosen = @lineup_for(club, wanted)
  @make_way_for(wanted)
  @current = chosen
}

// Sets the current lineup aside for another that's about to be chalked up. Nothing stays set aside
// for the new one's tower.
fn Plans.make_way_for(edit self, wanted: Shape) {
  @set_aside.push(@current)
  @set_aside.retain(tower => tower.shape != wanted)
}

// The lineup that the player would get by asking for a tower.
pub fn Plans.lineup_for(self, club: Club, wanted: Shape) -> Lineup {
  claim if succeeds { result.shape == wanted and @respects_swaps(result) }

  if @by_hand.first_where(tower => tower.shape == wanted) is some(kept) { return kept }
  if @current.shape == wanted { return touch_up(club, @current) }
  fresh = planner.propose(club, wanted)
  seen = @set_aside.first_where(tower => tower.shape == wanted) else return fresh
  better(club, touch_up(club, seen), fresh)
}

// Whether the player has had a hand in a tower's lineup.
pub fn Plans.is_by_hand(self, wanted: Shape) -> Bool {
  @by_hand.any(tower => tower.shape == wanted)
}

// The planner goes by a rough measure, so its changes are only taken if they really help.
fn touch_up(club: Club, take tower: Lineup) -> Lineup {
  changed = planner.improve(club, tower)
  better(club, tower, changed)
}

// The safe one, or else the likelier on a dry day. In a tie, nobody is moved.
fn better(club: Club, take kept: Lineup, take other: Lineup) -> Lineup {
  if kept == other { return kept }
  is_safe = safety.can_rehearse(club, kept)
  is_kept = if is_safe == safety.can_rehearse(club, other) {
    wobble.odds(club, kept, false) >= wobble.odds(club, other, false)
  } else {
    is_safe
  }

  if is_kept { kept } else { other }
}

// That lineup, if the club would agree to build it.
pub fn Plans.safe_lineup_for(self, club: Club, wanted: Shape) -> Lineup? {
  safety.check_crowd(club, wanted) catch Refusal(_) { return none }
  tower = @lineup_for(club, wanted) catch Refusal(_) { return none }
  safety.check(club, tower) catch Refusal(_) { return none }
  tower
}

// Every tower that the club would agree to build.
pub fn Plans.offers(self, club: Club) -> List<Lineup> {
  claim every offer in result { @respects_swaps(offer) }

  shape.all().filter_map(each => @safe_lineup_for(club, each))
}

// Holds on to lineups whose odds the player has been shown.
pub fn Plans.remember(edit self, offers: [Lineup]) {
  proved require every offer in offers { @respects_swaps(offer) }

  for offer in offers {
    @set_aside.retain(tower => tower.shape != offer.shape)
    if offer.shape == @current.shape { @current = offer } else { @set_aside.push(offer) }
  }
}

pub fn Plans.replan(edit self, club: Club) {
  wanted = @current.shape
  @current = planner.propose(club, wanted)
  @by_hand.retain(tower => tower.shape != wanted)
}

// Takes account of a change in the club. The lineup only changes for the better, and never if the
// player has had a hand in it.
pub fn Plans.refresh(edit self, club: Club) {
  if not @by_hand.has(@current) { @current = touch_up(club, @current) }
}

pub fn Plans.swap(edit self, club: Club, one: Id, other: Id) {
  claim if succeeds { @by_hand.has(@current) } else { self == old self }

  club.check_two_members(one, other)
  (placed, mover) = if @current.people.has(one) { (one, other) } else { (other, one) }
  at = @current.people.find(placed) else fail Refusal { why: "Neither of them is in this tower." }

  var changed = copy @current
  changed.put(at, mover)
  for id in [one, other] {
    if changed.role_of(id) is some(role) { safety.check_age(club, id, role) }
  }

  @chalk_up(changed)
}

// Puts a lineup on the blackboard as the player's own, in place of any swaps in that tower.
pub fn Plans.chalk_up(edit self, made: Lineup) {
  claim @current == made and @by_hand.has(made)
  claim @keeps_swaps_except(old self, made.shape)

  @make_way_for(made.shape)
  @by_hand.retain(tower => tower.shape != made.shape)
  @by_hand.push(made)
  @current = made
}
