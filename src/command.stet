// Turns a typed line into a command.
import unicode
import ./club { Club, Id }
import ./page { Page, Refusal }
import ./shape { Height, Shape, Width }

pub type Command = help | club | towers | plan(Shape?) | replan | swap(Id, Id) | why(Id) | loads

pub fn is_quit(line: Str) -> Bool { unicode.lower(line.trim()) is "quit" | "exit" }

// Small words that read well and mean nothing, as in "plan 3 de 7" or "swap Pau and Ona".
const fillers: List<Text> = ["de", "of", "on", "and", "with"]

pub fn parse(line: Str, club: Club) -> Command {
  lowered = unicode.lower(line)
  words = lowered.words().filter(word => not fillers.any(filler => filler == word))
  match words {
    ["help"] | ["?"] => :help
    ["club"] => :club
    ["towers"] => :towers
    ["plan"] => :plan(none)
    ["plan", width, height] => :plan(parse_shape(width, height))
    ["replan"] => :replan
    ["swap", one, other] => :swap(club.find(one), club.find(other))
    ["why", name] => :why(club.find(name))
    ["loads"] => :loads
    else => fail Refusal { why: hint(words.first()) }
  }
}

fn parse_shape(width: Str, height: Str) -> Shape {
  if width.to_int() is some(across)
      and Width.of(across) is some(wide)
      and height.to_int() is some(storeys)
      and Height.of(storeys) is some(high) {
    return Shape { width: wide, height: high }
  }

  fail Refusal { why: "A tower is 2, 3 or 4 wide and 5 to 9 high, as in `plan 3 7`." }
}

table Section | title: Str {
  looking     | "Looking around"
  planning    | "Planning a tower"
}

data Usage { section: Section, form: Text, meaning: Text }

fn usage(section: Section, form: Str, meaning: Str) -> Usage { Usage { section, form, meaning } }

const usages: List<Usage> = [
  usage(:looking, "club", "everyone who climbs"),
  usage(:planning, "towers", "every tower, with its points and your chances"),
  usage(:planning, "plan 3 7", "chalk up a tower 3 wide and 7 high (`plan` shows it again)"),
  usage(:planning, "swap NAME NAME", "change two people's places, or bring someone in"),
  usage(:planning, "replan", "rub out your swaps, and take the best lineup for today"),
  usage(:planning, "why NAME", "all that makes someone wobble"),
  usage(:planning, "loads", "what everyone weighs and carries"),
]

fn hint(verb: Str?) -> Text {
  found = usages.first_where(each => each.form.cut(' ').0 == verb)
    else return "I didn't follow that. `help` lists the commands."
  "Try `{found.form}`: {found.meaning}."
}

pub fn show_help(edit out: Page) {
  for section in Section.all {
    out.heading(section.title)
    for each in usages.filter(entry => entry.section == section) {
      out.put("  {each.form.pad_end(16)}{each.meaning}")
    }
  }

  out.gap()
  out.say(
    "Names need no capitals or accents, and their first letters will do. `quit` leaves.",
    :quiet,
  )
}
