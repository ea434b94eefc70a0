// The tower that's chalked on the blackboard, and the lineups that the player has changed by hand.
import bytes { Bytes }
import ./club { Club, Id }
import ./lineup { Lineup }
import ./page { Refusal }
import ./planner
import ./safety
import ./shape { Shape }

pub type Plans { pub readonly current: Lineup, by_hand: List<Lineup> = [] }

pub Plans is Bytes

const simplest = Shape { width: 3, height: 5 }

// Starts with a clean blackboard, and the tower that's wanted if there are people enough.
pub fn Plans.new(club: Club, wanted: Shape) -> Plans {
  current = planner.propose(club, wanted) catch Refusal(_) {
    planner.propose(club, simplest) catch Refusal(_) {
      panic("the club always has enough for a 3 de 5")
    }
  }

  Plans { current }
}

pub fn Plans.choose(edit self, club: Club, wanted: Shape) { @current = @lineup_for(club, wanted) }

// The lineup that the player would get by asking for a tower.
pub fn Plans.lineup_for(self, club: Club, wanted: Shape) -> Lineup {
  if @by_hand.first_where(tower => tower.shape == wanted) is some(kept) { return kept }
  if @current.shape == wanted {
    planner.improve(club, @current)
  } else {
    planner.propose(club, wanted)
  }
}

// That lineup, if the club would agree to build it.
pub fn Plans.safe_lineup_for(self, club: Club, wanted: Shape) -> Lineup? {
  safety.check_crowd(club, wanted) catch Refusal(_) { return none }
  tower = @lineup_for(club, wanted) catch Refusal(_) { return none }
  safety.check(club, tower) catch Refusal(_) { return none }
  tower
}

pub fn Plans.replan(edit self, club: Club) {
  wanted = @current.shape
  @current = planner.propose(club, wanted)
  @by_hand.retain(tower => tower.shape != wanted)
}

// Takes account of a change in the club. The lineup only changes for the better, and never if the
// player has had a hand in it.
pub fn Plans.refresh(edit self, club: Club) {
  if not @by_hand.has(@current) { @current = planner.improve(club, @current) }
}

pub fn Plans.swap(edit self, club: Club, one: Id, other: Id) {
  club.check_two_members(one, other)
  (placed, mover) = if @current.people.has(one) { (one, other) } else { (other, one) }
  at = @current.people.find(placed) else fail Refusal { why: "Neither of them is in this tower." }

  var changed = copy @current
  changed.put(at, mover)
  for id in [one, other] {
    if changed.role_of(id) is some(role) { safety.check_age(club, id, role) }
  }

  @by_hand.retain(tower => tower.shape != changed.shape)
  @by_hand.push(changed)
  @current = changed
}
