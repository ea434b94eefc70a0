// Draws a tower, trembling where it's weak.
import unicode
import ./club { Club }
import ./lineup { Lineup }
import ./page { Page, Tone }
import ./person { kilos }
import ./shape { Place, Role }
import ./wobble { Wobble }

const cell = 12
const stage_width = 4 * cell

pub table Tremor | mark: Str | arm: Str | word: Str       | tone: Tone {
  still          | ""        | "─"      | "solid"         | :plain
  quivering      | "~"       | "~"      | "quivering"     | :plain
  trembling      | "~~"      | "≈"      | "trembling"     | :uneasy
  shaking        | "!!"      | "/"      | "shaking badly" | :alarming
}

pub fn tremor(total: Int) -> Tremor {
  // Anyone who could slip is seen to move.
  claim (result == :still) == (wobble.slip_chance(total) == 0)

  if total <= wobble.solid {
    :still
  } else if total < 35 {
    :quivering
  } else if total < 50 {
    :trembling
  } else {
    :shaking
  }
}

// Draws the storeys that `states` covers, from the top down, and the pinya under them.
pub fn draw(club: Club, tower: Lineup, states: [Wobble], edit out: Page) {
  for storey in reverse 0..tower.shape.height {
    first = tower.shape.index(Place { storey, column: 0 })
    if first >= states.size { continue }

    ids = tower.storey(storey)
    own = states[first..first + ids.size]
    tremors = own.map(state => tremor(state.total()))
    worst = tremors.max_by(each => Int(each)) else panic("a storey has people")
    var names = ""
    for column, id in ids {
      mark = tremors[column].mark
      names.add(unicode.center("{mark}{club.name(id)}{mark}", cell))
    }

    // A storey in trouble leans out of line.
    lean = " ".repeat(if storey % 2 == 0 { 1 + Int(worst) / 2 } else { 1 - Int(worst) / 2 })
    role = tower.shape.role(storey)
    loads = if own.all(state => state.load == 0) {
      ""
    } else {
      "{own.map(state => "{kilos(state.load)}").join(" ")} kg"
    }

    out.put(
      "{"".pad_end(10)}{lean}{unicode.center(figures(role, tremors), stage_width)}",
      worst.tone,
    )
    out.put(
      "{unicode.pad_end(role.label, 10)}{unicode.pad_end("{lean}{unicode.center(names, stage_width)}", stage_width + 2)}{loads}",
      worst.tone,
    )
  }

  heads = min(tower.shape.width * cell + club.crowd / 30, stage_width)
  out.put("{"".pad_end(11)}{unicode.center("oOo".repeat(heads / 3), stage_width)}", :quiet)
  label = if tower.shape.height == 9 { "and folre" } else { "" }
  out.put(
    "{"pinya".pad_end(11)}{unicode.center("OoO".repeat(min(heads / 3 + 2, 16)), stage_width)} {club.crowd} {label}",
    :quiet,
  )
}

// A storey's heads and linked arms.
fn figures(role: Role, tremors: [Tremor]) -> Text {
  if role == :enxaneta { return "{tremors[0].mark} o/{tremors[0].mark}" }
  if role == :acotxador { return "{tremors[0].mark}╭o╮{tremors[0].mark}" }
  var row = "╭"
  for column, each in tremors {
    left = if column == 0 { 2 } else { 5 }
    right = if column == tremors.size - 1 { 2 } else { 6 }
    row.add("{each.arm.repeat(left)}o{each.arm.repeat(right)}")
  }

  row + "╮"
}
