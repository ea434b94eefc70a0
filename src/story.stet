// The first page and the last.
import ./club { Club, Id, last_year, town }
import ./festival { Season }
import ./gossip
import ./letters
import ./page { Page }
import ./person { kilos }
import ./poster { Poster }
import ./rival
import ./roster

pub fn show_opening(club: Club, edit out: Page) {
  star = club.people[club.star()]
  out.heading("ROOM ON YOUR SHOULDERS")
  out.say(
    "Old Remei has run the Castellers de {town} for longer than anyone can prove. Tonight she hands you the whistle."
  )
  out.gap()
  out.say(
    "\"We've built six storeys, and on a good day seven. I always wanted nine. That's {star.name} up there on the lamp post, the best climber I ever saw. She's {star.age} and weighs {kilos(star.weight())} kilos, and the trouble with her is that she keeps growing. They all do. One day she'll be at the bottom, holding up children who haven't been born."
  )
  out.gap()
  out.say(
    "\"So think about who'll stand on whom in twenty years, and start them now. Trust is the one thing here that doesn't wear out. You have {last_year} years, four free Sundays in each, and one festival a year against {rival.name}.\""
  )
  out.gap()
  for feud in club.feuds { out.bullet("{gossip.describe(club, feud)}.", :uneasy) }
  out.bullet(
    "Try `plan 3 7` to chalk up a tower 3 wide and 7 high, and `who laia` to see a life ahead. Remei is full of `advice`, and `help` has the rest.",
    :good,
  )
}

table verdict(height: Int) -> Str {
  9    => "Nine storeys, in a town this size. Remei, who is a hundred and four, says that she never doubted it, and then has to sit down."
  8    => "Eight storeys. They'll talk about that for as long as there's a square, and somewhere in today's pinya is the child who'll crown the ninth."
  7    => "Seven storeys, and a town that knows how to lean on each other. Remei says that this was the idea all along."
  else => "The towers were never tall, but there was always a place for anyone who came. Some clubs do worse with nine."
}

pub fn show_ending(club: Club, album: [Poster], seasons: [Season], edit out: Page) {
  height = album.map(each => each.shape.height).max() else 0
  out.heading("Thirty years")
  if height == 9 {
    for row in letters.large("VISCA!", 2) { out.put("         {row}", :gold) }
    out.gap()
  }

  out.say(verdict(height), :gold)
  out.gap()
  out.bullet(
    "You won {seasons.count(season => season.is_won())} of {seasons.size} festivals, with {seasons.sum(season => season.ours).with_commas()} points in all."
  )
  if album.max_by(each => each.shape.points()) is some(best) {
    first = if poster.is_new_to_town(best.shape) { "first" } else { "which you first" }
    out.bullet(
      "Your finest tower was the {best.shape.name()}, {first} brought down in year {best.year}."
    )
  }

  if club.trust.strongest().first() is some((one, other)) {
    out.bullet(
      "Nobody trusts anybody more than {club.names([one, other])} do. They still stand a little too close in queues."
    )
  }

  travellers =
    club.ids().filter(id => roster.steps_down(club.people[id]).size >= 3 and id != club.star())
  for id in travellers
      .sorted_by(each => -roster.steps_down(club.people[each]).size)
      .first_items(3) {
    show_journey(club, id, edit out)
  }

  show_journey(club, club.star(), edit out)

  star = club.people[club.star()]
  out.gap()
  out.say(
    "{star.name} is {star.age} now, and weighs {kilos(star.weight())} kilos. You hand her the whistle. Someone very small is tugging at her sash, and wants to know if there's room on her shoulders."
  )
  out.gap()
  out.say("There is.", :gold)
}

fn show_journey(club: Club, id: Id, edit out: Page) {
  one = club.people[id]
  if not one.journey.is_empty() { out.bullet("{one.full_name()}: {roster.journey(one)}.") }
}
