import ./club { Feud }
import ./fixtures { small_club }

test "a feud in the tower comes first, and then a grudge" {
  var club = small_club()
  plans = Plans(club, Shape { width: 3, height: 6 })
  expect suggest(club, plans, Rival { grudge: 3 }, 4).commands == ["peace"]
  club.feuds.push(Feud { one: club.find("Pau"), other: club.find("Quim"), over: "a goat" })
  expect suggest(club, plans, Rival { grudge: 3 }, 4).commands == ["lunch Pau Quim"]
  expect suggest(club, plans, Rival {}, 0).commands == ["festival"]
}
