import ./fixtures { small_club, three_of_six }
import ./wobble { Stage }

test "only the storeys that are up are drawn, and the weak are marked" {
  club = small_club()
  tower = three_of_six(club)
  var states = wobble.wobbles(club, tower, Stage { standing: 2 }, false), out = Page {}
  states[0].nerves = 21
  states[4].nerves = 50
  draw(club, tower, states, edit out)
  expect out.lines.map(line => line.text) == [
    "                  ╭──o──────/////o//////─────o──╮",
    "segons              Biel      !!Pol!!       Nil",
    "                   ╭~~o~~~~~~─────o───────────o──╮",
    "baixos              ~Pau~        Quim        Roc            70 70 70 kg",
    "                 oOooOooOooOooOooOooOooOooOooOooOooOo",
    "pinya         OoOOoOOoOOoOOoOOoOOoOOoOOoOOoOOoOOoOOoOOoO    75",
  ]
}
