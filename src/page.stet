// What the game says in answer to one line. Only main knows about terminals and colours.
import unicode
import unicode/wrapping

pub const width = 78

pub table Tone | colour: Str {
  plain        | ""
  heading      | "1;36"
  quiet        | "2"
  good         | "1;32"
  uneasy       | "33"
  alarming     | "1;31"
  gold         | "1;38;5;226"
  amber        | "1;38;5;214"
  flame        | "1;38;5;202"
  crimson      | "1;38;5;196"
}

pub data Line { text: Text, tone: Tone }

pub data Page {
  lines: List<Line> = [],
  pauses: List<Int> = [],  // the lines that are worth a moment's suspense
}

// The game can't do what was asked, and nothing has changed.
pub data Refusal { why: Text }

// Adds a line just as it is.
pub fn Page.put(edit self, text: Str, tone: Tone = :plain) {
  @lines.push(Line { text: text.trim_end(), tone })
}

// Adds prose, wrapped to the page's width.
pub fn Page.say(edit self, text: Str, tone: Tone = :plain) {
  for row in wrap(text, width) { @put(row, tone) }
}

pub fn Page.bullet(edit self, text: Str, tone: Tone = :plain) {
  for at, row in wrap(text, width - 4) {
    @put(if at == 0 { "  • {row}" } else { "    {row}" }, tone)
  }
}

pub fn Page.pause(edit self) { @pauses.push(@lines.size) }

pub fn Page.gap(edit self) { @put("") }

pub fn Page.heading(edit self, title: Str) {
  @gap()
  @put(unicode.pad_end("── {title} ", width, '─'), :heading)
}

// The first row is the table's header. Each letter of `sides` aligns a column, left or right.
pub fn Page.columns(edit self, rows: [List<Text>], sides: Str) {
  alignments = sides.bytes.map(side => if side == 'r' { unicode.Align.right } else { :left })
  formatted = unicode.format_table(rows, alignments)
  for at, row in formatted.lines() {
    @put("  {row}", if at == 0 { :quiet } else { :plain })
  }
}

pub fn Page.text(self) -> Text { @lines.map(line => "{line.text}\n").join("") }

pub fn wrap(text: Str, columns: Int) -> List<Text> {
  wrapping.at_spaces(text, F64(columns), word => F64(unicode.display_width(word)))
}

// Joins items as "a, b and c".
pub fn listed(items: [Text]) -> Text {
  last = items.last() else return "nobody"
  if items.size == 1 { last } else { "{items[..items.size - 1].join(", ")} and {last}" }
}

expect listed(["Pau"]) == "Pau" and listed(["Pau", "Ona", "Nil"]) == "Pau, Ona and Nil"

test "long prose is wrapped, and a bullet's lines hang" {
  var page = Page {}
  page.bullet("torre ".repeat(13))
  expect page.text() == "  •{" torre".repeat(12)}\n    torre\n"
}
