// The trust between two people who have stood one on the other. It doesn't matter who was on top.
import bytes { Bytes }
import ./club { Id }
import ./person { Percent }

pub type Trust { levels: Map<(Id, Id), Percent> = Map() }
  // Trust is for life.
  claim every method {
    every a: Id {
      every b: Id { @between(a, b) >= (old self).between(a, b) }
    }
  }

pub Trust is Bytes

fn pair(a: Id, b: Id) -> (Id, Id) {
  if a < b { (a, b) } else { (b, a) }
}

pub fn Trust.new() -> Trust { Trust {} }

pub fn Trust.between(self, a: Id, b: Id) -> Percent { @levels.get(pair(a, b)) else 0 }

// No two people trust each other less than they did.
pub spec fn Trust.keeps(self, before: Trust) -> Bool {
  every a: Id {
    every b: Id { @between(a, b) >= before.between(a, b) }
  }
}

pub fn Trust.build(edit self, a: Id, b: Id, amount: Percent) {
  claim @between(a, b) == min((old self).between(a, b) + amount, 100)

  @levels[pair(a, b)] = min(@between(a, b) + amount, 100)
}

// Everyone who has any trust with anyone.
pub fn Trust.people(self) -> Set<Id> {
  var people = Set<Id>()
  for (a, b), _ in @levels { people.extend([a, b]) }
  people
}

// Every pair who have any trust, the strongest first.
pub fn Trust.strongest(self) -> List<(Id, Id)> {
  @levels.keys().sorted_by(((a, b)) => -@between(a, b))
}
