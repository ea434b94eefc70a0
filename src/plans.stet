// The tower that's chalked on the blackboard, and the lineups that the player has changed by hand.
import ./club { Club, Id }
import ./lineup { Lineup }
import ./page { Refusal }
import ./planner
import ./safety
import ./shape { Shape }

pub type Plans { pub readonly current: Lineup, by_hand: List<Lineup> = [] }

const simplest = Shape { width: 3, height: 5 }

// Starts with a clean blackboard, and the tower that's wanted if there are people enough.
pub fn Plans.new(club: Club, wanted: Shape) -> Plans {
  current = planner.propose(club, wanted) catch Refusal(_) {
    planner.propose(club, simplest) catch Refusal(_) {
      panic("the club always has enough for a 3 de 5")
    }
  }

  Plans { current }
}

pub fn Plans.choose(edit self, club: Club, wanted: Shape) {
  kept = @by_hand.first_where(tower => tower.shape == wanted)
  @current = if kept is some(tower) { tower } else { planner.propose(club, wanted) }
}

pub fn Plans.replan(edit self, club: Club) {
  wanted = @current.shape
  @current = planner.propose(club, wanted)
  @by_hand.retain(tower => tower.shape != wanted)
}

pub fn Plans.swap(edit self, club: Club, one: Id, other: Id) {
  if one == other { fail Refusal { why: "That takes two different people." } }
  club.check_member(one)
  club.check_member(other)
  (placed, mover) = if @current.people.has(one) { (one, other) } else { (other, one) }
  at = @current.people.find(placed) else fail Refusal { why: "Neither of them is in this tower." }

  var changed = copy @current
  changed.put(at, mover)
  for id in [one, other] {
    if changed.role_of(id) is some(role) { safety.check_age(club, id, role) }
  }

  @by_hand.retain(tower => tower.shape != changed.shape)
  @by_hand.push(changed)
  @current = changed
}
