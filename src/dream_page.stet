// The page that shows a dream, as it would stand in its year.
import ./club { Club, Id }
import ./dream { Dream }
import ./page { Page, Refusal }
import ./pairs
import ./person { exact_kilos, kilos }
import ./safety

pub fn show(club: Club, dreamt: Dream, edit out: Page) {
  then = dreamt.foresee(club)
  out.heading("The dream: a {dreamt.shape.name()} in year {dreamt.year}, barring surprises")
  var rows: List<List<Text>> = [["", "", "", "weighs", "carries", "good for", "stands on (trust)"]]
  var overloaded = List<Id>()
  for at, load in reverse dreamt.loads(then) {
    var name = "?", good_for = ""
    if dreamt.people[at] is some(id) {
      capacity = dreamt.capacity(then.people[id], at)
      name = then.name(id)
      good_for = "{kilos(capacity)}"
      if safety.is_too_much(load, capacity) { overloaded.push(id) }
    }

    rows.push([
      "{dreamt.people.size - at}",
      dreamt.role(at).label,
      name,
      exact_kilos(dreamt.weight(then, at)),
      exact_kilos(load),
      good_for,
      dreamt.beneath(at)
        .map(below => footing(then, dreamt.people[at], dreamt.people[below]))
        .join(", "),
    ])
  }

  out.columns(rows, "rllrrrl")
  if not overloaded.is_empty() {
    out.say("The club won't ask that much of {club.names(overloaded)}.", :uneasy)
  }

  if best_pair(club, dreamt) is some(tip) {
    out.say(
      "Try `pair {club.name(tip.upper)} {club.name(tip.lower)}`, for a trust of {tip.trust} by then.",
      :good,
    )
  } else {
    out.say("No new pair would help.")
  }
}

// Whom someone stands on, with their trust if neither place is vacant.
fn footing(then: Club, upper: Id?, lower: Id?) -> Text {
  below = lower else return "?"
  above = upper else return then.name(below)
  "{then.name(below)} {then.trust.between(above, below)}"
}

// A joint of the dream, and the trust that it would have if its two were paired today.
data Tip { upper: Id, lower: Id, trust: Int }

// Each pair is really formed, in a copy of the club. So it's one that `pair` accepts, and the pairs
// that it breaks count against it.
fn best_pair(club: Club, dreamt: Dream) -> Tip? {
  var best: Tip? = none, most = total_trust(dreamt.foresee(club), dreamt)
  for (upper, lower) in dreamt.joints() {
    var trial = copy club, unread = Page {}
    pairs.form(edit trial, upper, lower, edit unread) catch Refusal(_) { continue }
    then = dreamt.foresee(trial)
    total = total_trust(then, dreamt)
    if total > most {
      best = Tip { upper, lower, trust: then.trust.between(upper, lower) }
      most = total
    }
  }

  best
}

fn total_trust(then: Club, dreamt: Dream) -> Int {
  dreamt.joints().sum(((upper, lower)) => then.trust.between(upper, lower))
}
