// The poster for a tower that's safely down, and the album that keeps the first of each kind.
import unicode
import ./club { Club, Id }
import ./letters
import ./lineup { Lineup }
import ./page { Page, Refusal, Tone, listed }
import ./shape { Role, Shape }

// It holds names and not ids, so that it reads the same in thirty years.
pub data Poster {
  shape: Shape,
  year: Int,
  storeys: List<List<Text>>,  // from the ground up
  enxaneta_age: Int,
  helpers: List<Text>,  // the members who were in the pinya
  crowd: Int,
  is_first: Bool,
}

pub fn Poster.new(club: Club, tower: Lineup, is_first: Bool) -> Poster {
  // Nobody is left out: those who climbed are in their storeys, and every other member is a helper.
  claim every storey in 0..tower.shape.height {
    every column, id in tower.storey(storey) {
      result.storeys[storey][column] == club.people[id].full_name()
    }
  }

  claim every id: Id, one in club.people {
    if one.standing == :member and not tower.people.has(id) { result.helpers.has(one.name) }
  }

  top = tower.storey(tower.shape.height - 1)[0]
  Poster {
    shape: tower.shape,
    year: club.year,
    storeys: List.filled_by(
      tower.shape.height,
      storey => tower.storey(storey).map(id => club.people[id].full_name()),
    ),
    enxaneta_age: club.people[top].age,
    helpers: club.members().filter(id => not tower.people.has(id)).map(id => club.name(id)),
    crowd: club.crowd,
    is_first,
  }
}

table billing(role: Role) -> Str {
  :enxaneta  => "the sky-touching enxaneta"
  :acotxador => "the astonishing folding acotxador"
  :dos       => "the daredevil dosos"
  :sise      => "the cloud-scraping sisens"
  :quint     => "the gravity-defying quints"
  :quart     => "the quicksilver quarts"
  :terc      => "the unflinching terços"
  :segon     => "the iron-spined segons"
  :baix      => "the immovable, the colossal baixos"
}

table boast(height: shape.Height) -> Str {
  5 => "SMALL, BUT PERFECTLY STACKED"
  6 => "TALLER THAN THE BAKERY"
  7 => "EYE TO EYE WITH THE MAYOR'S BALCONY"
  8 => "THE PIGEONS HAVE LODGED A COMPLAINT"
  9 => "NINE STOREYS! THE BELL TOWER LOOKS UP TO US!"
}

// Whether the player's first of a tower is the town's too. Remei built as high as seven.
pub fn is_new_to_town(kind: Shape) -> Bool { kind.height > 7 }

fn novelty(kind: Shape) -> Str {
  if is_new_to_town(kind) {
    "NEVER BEFORE SEEN IN THIS TOWN!"
  } else {
    "THE FIRST UNDER YOUR WHISTLE!"
  }
}

const inside = page.width - 6
const blaze = [Tone.gold, Tone.gold, Tone.amber, Tone.flame, Tone.crimson]

const fireworks: List<Text> = [
  `  \ | /      .     *      \ ' /      *     .      \ | /  `,
  `-- (*) --  *   .       - = (*) = -       .   *  -- (*) --`,
  `  / | \      '     *      / . \      *     '      / | \  `,
]

fn framed(edit out: Page, text: Str, tone: Tone) {
  lamp = if out.lines.size % 2 == 0 { "*" } else { "o" }
  out.put("║{lamp} {unicode.center(text, inside)} {lamp}║", tone)
}

fn in_lights(edit out: Page, text: Str, scale: Size) {
  for at, row in letters.large(text, scale) { framed(edit out, row, blaze[at]) }
  framed(edit out, "", :crimson)
}

pub fn Poster.show(self, edit out: Page) {
  out.gap()
  out.pause()
  out.put("╔{"═".repeat(page.width - 2)}╗", :crimson)
  framed(edit out, "▼ ▽ ".repeat(inside / 4), :flame)
  if @is_first {
    for row in fireworks { framed(edit out, row, :gold) }
    framed(edit out, "", :gold)
    in_lights(edit out, "VISCA!", 2)
    framed(edit out, novelty(@shape), :gold)
  }

  framed(edit out, "THE CASTELLERS DE {unicode.upper(club.town)} PRESENT THE STUPENDOUS", :amber)
  framed(edit out, "", :amber)
  in_lights(edit out, "{@shape.width} DE {@shape.height}", 3)
  framed(edit out, "★ ★ ★  {boast(@shape.height)}  ★ ★ ★", :gold)
  framed(edit out, "", :gold)
  for storey, names in reverse @storeys {
    role = @shape.role(storey)
    age = if role == :enxaneta { ", aged {@enxaneta_age}" } else { "" }
    framed(edit out, "~ {billing(role)}{age} ~", :flame)
    framed(edit out, unicode.upper(names.join(" ★ ")), :gold)
  }

  framed(edit out, "", :amber)
  supporters = listed(@helpers + ["{@crowd} magnificent neighbours"])
  for row in page.wrap("borne aloft by {supporters}", inside - 6) { framed(edit out, row, :amber) }
  framed(edit out, "", :amber)
  framed(edit out, "FORÇA · EQUILIBRI · VALOR · SENY      FESTA MAJOR, YEAR {@year}", :gold)
  framed(edit out, "▲ △ ".repeat(inside / 4), :flame)
  out.put("╚{"═".repeat(page.width - 2)}╝", :crimson)
}

pub fn show_album(album: [Poster], edit out: Page) {
  if album.is_empty() { fail Refusal { why: "The clubhouse wall is bare, so far." } }
  out.heading("On the clubhouse wall")
  for each in album {
    top = each.storeys[each.shape.height - 1][0]
    whose = if is_new_to_town(each.shape) { "the" } else { "your" }
    out.put(
      "  Year {"{each.year}".pad_start(2)}  {whose} first {each.shape.name()}, crowned by {top}"
    )
  }
}

pub fn show_first(album: [Poster], wanted: Shape, edit out: Page) {
  kept = album.first_where(each => each.shape == wanted)
    else fail Refusal { why: "There's a space on the wall for that one." }
  kept.show(edit out)
}
