// Reads the game's pages as a player would, so that tests can judge what was really printed.
import ./page { Page }
import ./shape { Shape }

// A page as one line, however it was wrapped.
pub fn prose(page: Page) -> Text { page.text().words().map(word => Text(word)).join(" ") }

// The text between two landmarks, which have to be there.
pub fn between(text: Str, before: Str, after: Str) -> Text {
  rest = text.cut_text(before).1 else panic("no \"{before}\" in: {text}")
  (found, some(_)) = rest.cut_text(after) else panic("no \"{after}\" in: {rest}")
  found
}

pub fn number(digits: Str) -> Int { digits.to_int() else panic("\"{digits}\" isn't a number") }

// Reads "37.1" as 371.
fn tenths(kilos: Str) -> Int {
  (whole, some(tenth)) = kilos.cut('.') else panic("\"{kilos}\" has no tenths")
  expect tenth.size == 1
  number(whole) * 10 + number(tenth)
}

const storey_labels: List<Text> = [
  "baixos", "segons", "terços", "quarts", "quints", "sisens", "dosos", "acotxador", "enxaneta",
]

// The words after the label, in each line that starts with a storey's, from the ground up.
fn storey_lines(page: Page) -> List<List<Text>> {
  page.lines.reversed().filter_map(line => {
    words = line.text.replace(",", "").words().map(word => Text(word))
    if storey_labels.has(try words.first()) { copy words[1..] } else { none }
  })
}

// One person in a drawing of a tower.
pub data Figure { name: Text, mark: Text, kilos: Int }

// The tower that's drawn on a page, from the ground up.
pub fn drawn_tower(page: Page) -> List<List<Figure>> {
  drawn = Page { lines: page.lines.filter(line => line.text.contains("    ")) }
  storey_lines(drawn).map(words => {
    has_loads = words.has("kg")
    count = if has_loads { words.size / 2 } else { words.size }
    List.filled_by(count, column => {
      name = words[column].replace("~", "").replace("!", "")
      Figure {
        mark: words[column].cut_text(name).0,
        name,
        kilos: if has_loads { number(words[count + column]) } else { 0 },
      }
    })
  })
}

// How much wobble is drawn with which mark, and called what.
pub table look(wobble: Int) -> (Str, Str) {
  0..=20  => ("", "solid")
  21..=34 => ("~", "quivering")
  35..=49 => ("~~", "trembling")
  else    => ("!!", "shaking badly")
}

// One row of the answer to `loads`. Weights are in tenths of a kilo.
pub data LoadsRow {
  name: Text,
  weighs: Int,
  carries: Int,
  good_for_kilos: Int,
  stands_on: List<(Text, Int)>,  // with the trust between them
  wobble: Int,
}

// From the ground up.
pub fn loads_table(page: Page) -> List<LoadsRow> {
  storey_lines(page).map(words => LoadsRow {
    name: words[0],
    weighs: tenths(words[1]),
    carries: tenths(words[2]),
    good_for_kilos: number(words[3]),
    stands_on: words[4..words.size - 1].chunks(2).map(pair => (pair[0], number(pair[1]))),
    wobble: number(words[words.size - 1]),
  })
}

// One row of the dream's page. A vacancy's name is "?".
pub data DreamRow {
  name: Text,
  weighs: Int,
  carries: Int,
  good_for_kilos: Int?,
  stands_on: Text,  // as it's printed
}

// From the top down, so that place 1 comes first.
pub fn dream_table(page: Page) -> List<DreamRow> {
  var rows = List<DreamRow>()
  for line in page.lines {
    words = line.text.words().map(word => Text(word))
    if words.first() != "{rows.size + 1}" { continue }
    is_vacant = words[2] == "?"
    rows.push(DreamRow {
      name: words[2],
      weighs: tenths(words[3]),
      carries: tenths(words[4]),
      good_for_kilos: if is_vacant { none } else { number(words[5]) },
      stands_on: words[if is_vacant { 5 } else { 6 }..].join(" "),
    })
  }

  rows
}

// One row of the answer to `who`. Weights are in whole kilos.
pub data LifeRow { year: Int, age: Int, weighs: Int, carries: Int }

// Today's row comes first.
pub fn life_table(page: Page) -> List<LifeRow> {
  page.lines.filter(line => line.text.starts_with("   ")).map(line => {
    words = line.text.words().list()
    LifeRow {
      year: number(words[0]),
      age: number(words[1]),
      weighs: number(words[2]),
      carries: number(words[3]),
    }
  })
}

// The points beside a tower in the round's list, if it's there.
pub fn listed_points(page: Page, tower: Shape) -> Int? {
  row = try page.lines.last_where(
    line => line.text.starts_with("  build {tower.width} {tower.height} ")
  )
  number(try row.text.words().get(3))
}

// The account of one person's wobble that `why` prints, and so does a fall.
pub data Account { name: Text, carries: Int, looks: Text, causes: List<(Int, Text)>, total: Int }

pub fn account(page: Page) -> Account {
  lines = page.lines.map(line => line.text)
  first = lines.find_where(line => line.contains(", carries ")) else panic("an account has a start")
  last = lines.find_where(line => line.contains("wobble in all")) else panic("and an end")
  load = between(lines[first], ", carries ", " and is ")
  amounts = lines[first + 1..last + 1].map(line => {
    (amount, reason) = line.trim().cut_text("  ")
    (number(amount), Text(reason else panic("an amount has a reason")))
  })

  Account {
    name: lines[first].cut(',').0,
    carries: if load == "nobody" { 0 } else { tenths(load.trim_suffix(" kg")) },
    looks: between(lines[first], " and is ", "."),
    causes: amounts[..amounts.size - 1],
    total: amounts[amounts.size - 1].0,
  }
}

// The names on a poster: those in the tower from the ground up, and then the helpers.
pub data Billing { storeys: List<List<Text>>, helpers: List<Text> }

const lamps = ascii_set("*o")

pub fn poster(page: Page) -> Billing? {
  rows = page.lines.filter(line => line.text.starts_with("║")).map(line => {
    Text(line.text.trim_prefix("║").trim_suffix("║").trim_chars(lamps).trim())
  })

  if rows.is_empty() { return none }
  var storeys = List<List<Text>>()
  for at, row in reverse rows {
    if row.starts_with("~ ") {
      storeys.push(rows[at + 1].split_text(" ★ ").map(name => Text(name)))
    }
  }

  supporters = between(rows.join(" "), "borne aloft by ", " magnificent neighbours")
  names = supporters.replace(" and ", ", ").split_text(", ").map(name => Text(name))
  Billing { storeys, helpers: names[..names.size - 1] }
}
