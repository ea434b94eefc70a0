// The people outside the club whom the player might bring in.
import random { Rng }
import ./club { Club, Id }
import ./gossip
import ./page { Page, Refusal }
import ./rival { Rival }
import ./roster

// Each year, a different child, youth and grown-up are curious about the club.
pub fn meet_neighbours(edit club: Club, edit rng: Rng) {
  for id in club.with_standing(:neighbour) { club.people[id].standing = :gone }
  for (youngest, oldest) in [(6, 7), (11, 16), (19, 30)] {
    _ = club.add_stranger(edit rng, rng.between(youngest, oldest), :neighbour)
  }

  rival.fill_ranks(edit club, edit rng)
}

pub fn invite(edit club: Club, id: Id, edit out: Page) {
  if club.people[id].standing != :neighbour {
    fail Refusal { why: "{club.name(id)} isn't waiting to be asked. `town` shows who is." }
  }

  club.enrol(id)
  club.crowd += 3
  one = club.people[id]
  out.say(
    "{one.introduction()} comes along just to watch, and goes home with a sash. Three of {one.her()} family join the pinya, to keep an eye on things.",
    :good,
  )
}

pub fn show(club: Club, them: Rival, edit out: Page) {
  out.heading("Around town")
  out.say("Watching from the door, if you'd care to `invite` them:")
  roster.show_people(
    club,
    club.with_standing(:neighbour),
    "",
    edit out,
    id => club.people[id].occupation(),
  )
  out.gap()
  out.say("Climbing for {rival.name}, unless you found them a `flat`:")
  roster.show_people(
    club,
    club.with_standing(:rival),
    "",
    edit out,
    id => club.people[id].occupation(),
  )
  out.gap()
  out.bullet("Their captain, {rival.captain}, {them.mood()}.")
  for feud in club.feuds { out.bullet("{gossip.describe(club, feud)}.", :uneasy) }
}
