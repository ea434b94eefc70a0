// The page that shows a dream, as it would stand in its year.
import ./club { Club, Id }
import ./dream { Dream }
import ./page { Page }
import ./person { exact_kilos, kilos }
import ./safety

pub fn show(club: Club, dreamt: Dream, edit out: Page) {
  then = dreamt.foresee(club)
  out.heading("The dream: a {dreamt.shape.name()} in year {dreamt.year}, barring surprises")
  var rows: List<List<Text>> = [["", "", "", "weighs", "carries", "good for", "stands on (trust)"]]
  var overloaded = List<Id>()
  for at, load in reverse dreamt.loads(then) {
    var name = "?", good_for = ""
    if dreamt.people[at] is some(id) {
      capacity = dreamt.capacity(then.people[id], at)
      name = then.name(id)
      good_for = "{kilos(capacity)}"
      if safety.is_too_much(load, capacity) { overloaded.push(id) }
    }

    rows.push([
      "{dreamt.people.size - at}",
      dreamt.role(at).label,
      name,
      exact_kilos(dreamt.weight(then, at)),
      exact_kilos(load),
      good_for,
      dreamt.beneath(at)
        .map(below => footing(then, dreamt.people[at], dreamt.people[below]))
        .join(", "),
    ])
  }

  out.columns(rows, "rllrrrl")
  if not overloaded.is_empty() {
    out.say("The club won't ask that much of {club.names(overloaded)}.", :uneasy)
  }
}

// Whom someone stands on, with their trust if neither place is vacant.
fn footing(then: Club, upper: Id?, lower: Id?) -> Text {
  below = lower else return "?"
  above = upper else return then.name(below)
  "{then.name(below)} {then.trust.between(above, below)}"
}
