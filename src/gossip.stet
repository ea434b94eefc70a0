// The town's private life: weddings, babies, feuds and talk.
import random { Rng }
import ./club { Club, Feud, Id, pick }
import ./page { Page }
import ./person { Frame }

pub fn pass(edit club: Club, edit rng: Rng, edit out: Page) {
  claim club.trust.keeps(old club.trust)
  claim club.has_only_aged(old club, 0)

  children_join(edit club, edit out)
  births(edit club, edit rng, edit out)
  if not marry_the_courting(edit club, edit out) and rng.chance(0.35) {
    wedding(edit club, edit rng, edit out)
  }

  mend_feuds(edit club, edit rng, edit out)
  if rng.chance(0.5) and start_feud(edit club, edit rng) is some(feud) {
    out.bullet("{describe(club, feud)}.", :uneasy)
  }

  out.bullet(rumour(club, edit rng), :quiet)
}

// Every two different people among these.
fn couples(ids: [Id]) -> List<(Id, Id)> {
  ids.flat_map(one => ids.filter(other => one < other).map(other => (one, other)))
}

fn are_feuding(club: Club, one: Id, other: Id) -> Bool {
  club.feuds.any(feud => feud.enemy_of(one) == other)
}

pub fn could_marry(club: Club, one: Id, other: Id) -> Bool {
  (a, b) = (club.people[one], club.people[other])
  [a, b].all(each => each.standing == :member and 23 <= each.age <= 45 and each.spouse is none)
    and a.family != b.family
    and (a.age - b.age).abs() <= 7
    and not are_feuding(club, one, other)
}

// A match that was made at lunch is sure to end in a wedding. Returns whether there was one.
pub fn marry_the_courting(edit club: Club, edit out: Page) -> Bool {
  (one, other) = club.courting.take() else return false
  marry(edit club, one, other, edit out)
  true
}

// Left to itself, love finds those who have stood on each other the longest.
fn wedding(edit club: Club, edit rng: Rng, edit out: Page) {
  var matches = couples(club.members()).filter(((a, b)) => could_marry(club, a, b))
  rng.shuffle(edit matches)
  (one, other) = matches.max_by(((a, b)) => club.trust.between(a, b)) else return
  marry(edit club, one, other, edit out)
}

fn marry(edit club: Club, one: Id, other: Id, edit out: Page) {
  story = if club.trust.between(one, other) >= 30 {
    "after years of one treading on the other"
  } else {
    "to the surprise of all but the postman"
  }

  club.people[one].spouse = other
  club.people[other].spouse = one
  club.trust.build(one, other, 25)
  club.crowd += 5
  out.bullet(
    "Wedding! {club.names([one, other])} marry, {story}. Their trust is now {club.trust.between(one, other)}, and five in-laws join the pinya.",
    :good,
  )
}

fn births(edit club: Club, edit rng: Rng, edit out: Page) {
  claim club.trust.keeps(old club.trust)
  claim club.has_only_aged(old club, 0)

  for id in club.members() {
    spouse = club.people[id].spouse else continue
    has_room = club.people.count(each => each.parents.has(id)) < 2
    if spouse < id or club.people[id].age > 42 or not has_room or not rng.chance(0.2) { continue }

    baby = club.add_stranger(edit rng, 0, :baby)
    frame: Frame = (club.people[id].frame + club.people[spouse].frame + club.people[baby].frame) / 3
    family = club.people[id].family
    edit child = club.people[baby]
    child.family = family
    child.parents = [id, spouse]
    child.frame = frame
    child.balance = 50
    for parent in [id, spouse] { club.trust.build(baby, parent, 40) }
    out.bullet(
      "{club.names([id, spouse])} welcome a baby, {club.name(baby)}. Someone has already sewn a very small sash.",
      :good,
    )
  }
}

fn children_join(edit club: Club, edit out: Page) {
  for id in club.with_standing(:baby).filter(each => club.people[each].age >= person.joining_age) {
    club.enrol(id)
    one = club.people[id]
    out.bullet(
      "{one.introduction()} is old enough at last, having climbed {club.names(one.parents)} since {one.she()} could crawl.",
      :good,
    )
  }
}

const grievances: List<Text> = [
  "the right way to make allioli",
  "a fig tree that leans the wrong way",
  "a borrowed ladder",
  "who gets Grandmother's mortar",
  "a parking space",
  "something that was said at a christening",
  "a secret mushroom patch",
  "half a lottery ticket",
  "a goat",
  "the lead in the Christmas play",
  "whether peas belong in a paella",
  "a cockerel that keeps odd hours",
]

// Cousins fall out more readily than anyone else.
pub fn start_feud(edit club: Club, edit rng: Rng) -> Feud? {
  grown = club.members().filter(id => club.people[id].age >= 16)
  candidates =
    couples(grown).filter(((a, b)) => not are_feuding(club, a, b) and club.people[a].spouse != b)
  cousins = candidates.filter(((a, b)) => are_cousins(club, a, b))
  (one, other) =
    try rng.choice(if cousins.is_empty() or rng.chance(0.3) { candidates } else { cousins })
  feud = Feud { one, other, over: pick(edit rng, grievances) }
  club.feuds.push(feud)
  feud
}

fn are_cousins(club: Club, one: Id, other: Id) -> Bool {
  (a, b) = (club.people[one], club.people[other])
  a.family == b.family
    and not a.parents.has(other)
    and not b.parents.has(one)
    and not a.parents.any(parent => b.parents.has(parent))
}

pub fn describe(club: Club, feud: Feud) -> Text {
  cousins = if are_cousins(club, feud.one, feud.other) { "The cousins " } else { "" }
  "{cousins}{club.names([feud.one, feud.other])} aren't speaking, because of {feud.over}"
}

fn mend_feuds(edit club: Club, edit rng: Rng, edit out: Page) {
  var lasting = List<Feud>()
  for feud in club.feuds {
    if [feud.one, feud.other].any(id => club.people[id].standing != :member) { continue }
    if rng.chance(0.1) {
      out.bullet(
        "{club.names([feud.one, feud.other])} can't remember what they were fighting about."
      )
    } else {
      lasting.push(feud)
    }
  }

  club.feuds = lasting
}

// @ is a grown-up of the club, % is their trade, and & is one of the children.
const rumours: List<Text> = [
  "@ has been seen carrying the shopping home on one shoulder, for practice.",
  "& was found on top of the school cupboard again, waving.",
  "@ the % has put up a sign: CLOSED FOR GRAVITY.",
  "& has been charging classmates a biscuit each to feel the helmet.",
  "@ ate sixty-one calçots at one sitting, and calls it training.",
  "the priest asked @ to change the bulb in the nave, and eleven people turned up.",
  "& can see into the mayor's kitchen from the top, and knows things.",
  "@ has washed the lucky shirt. The committee will meet on Tuesday.",
  "@ has been talking while asleep, and it's all \"terços amunt\".",
  "& has a loose tooth, and is saving it for the festival.",
  "@'s grandmother, who is ninety, has been sneaking into the pinya in a false moustache.",
  "no one in town has owned a ladder since @ borrowed the last one.",
  "& wrote \"up\" on the school form, under Ambitions.",
  "@ has a footprint on each shoulder that no longer fades in winter.",
  "the gralla player is in love with @ the %, and it's affecting the tempo.",
  "& asked who holds up the baixos, and wasn't satisfied with \"everyone\".",
  "@ has knitted the whole top of the tower matching socks. They climb barefoot.",
  "a tourist asked @ what the towers are for. @ is still thinking about it.",
  "the swifts have started nesting lower, to get a better view of &.",
  "@ won the ham in the raffle, and had it weighed for a place among the dosos.",
]

fn rumour(club: Club, edit rng: Rng) -> Text {
  members = club.members()
  adult = rng.choice(members.filter(id => club.people[id].age >= person.adult_age))
    else panic("the club keeps its grown-ups")
  child = rng.choice(members.filter(id => club.people[id].age <= 12))
    else panic("the club keeps its children")
  talk = rumours[club.year * 7 % rumours.size]
  "They say that {talk.replace("@", club.name(adult)).replace("%", club.people[adult].trade).replace("&", club.name(child))}"
}
