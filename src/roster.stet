// Pages about people.
import ./club { Club, Id }
import ./page { Page }
import ./person { kilos }

pub fn show_members(club: Club, edit out: Page) {
  members = club.members()
  out.heading("The club: {members.size} climbers, and {club.crowd} in the pinya")
  show_people(club, members, edit out)
}

// Lists people from the lightest to the heaviest, as they'd stand from the top down.
pub fn show_people(club: Club, ids: [Id], edit out: Page) {
  var rows: List<List<Text>> = [["", "age", "kg", "carries", "balance", "temper"]]
  for id in ids.sorted_by(each => club.people[each].weight()) {
    one = club.people[id]
    rows.push([
      one.full_name(),
      "{one.age}",
      "{kilos(one.weight())}",
      "{kilos(one.strength())}",
      "{one.balance}",
      one.temper.word,
    ])
  }

  out.columns(rows, "lrrrrl")
}
