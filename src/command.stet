// Turns a typed line into a command.
import unicode
import ./club { Club, Id }
import ./page { Page, Refusal }
import ./shape { Height, Shape, Width }

pub type Command =
  | help
  | advice
  | club
  | who(Id)
  | future(Int)
  | pairs
  | town
  | album
  | poster(Shape)
  | towers
  | plan(Shape?)
  | replan
  | swap(Id, Id)
  | why(Id)
  | loads
  | sketch(Shape, year: Int)
  | dream
  | move_dream(year: Int)
  | cast(Id, number: Int)
  | plan_dream
  | scheme(Scheme)
  | festival
  | build(Shape?)
  | wait
  | home
  | call(Call)

pub type Scheme =
  | rehearse
  | train
  | feast
  | pair(Id, Id)
  | lunch(Id, Id)
  | invite(Id)
  | flat(Id)
  | peace

// In Sundays.
pub fn Scheme.cost(self) -> Int {
  if self is :flat(_) { 2 } else { 1 }
}

// What the player can call out while a tower is standing. An empty line carries on.
pub type Call = carry_on | up | go | top | down | steady(Id)

pub fn Command.is_allowed_in_climb(self) -> Bool {
  self is :help | :club | :who(_) | :why(_) | :loads | :call(_)
}

pub fn Command.is_allowed_after_the_end(self) -> Bool {
  self is :help
    | :club
    | :who(_)
    | :future(_)
    | :pairs
    | :town
    | :album
    | :poster(_)
    | :towers
    | :why(_)
    | :loads
}

pub fn is_quit(line: Str) -> Bool { unicode.lower(line.trim()) is "quit" | "exit" }

// Small words that read well and mean nothing, as in "plan 3 de 7" or "swap Pau and Ona".
const fillers: List<Text> = ["de", "of", "on", "and", "with"]

pub fn parse(line: Str, club: Club) -> Command {
  lowered = unicode.lower(line)
  words = lowered.words().filter(word => not fillers.any(filler => filler == word))
  match words {
    ["help"] | ["?"] => :help
    ["advice"] => :advice
    ["club"] => :club
    ["who", name] => :who(club.find(name))
    ["future", digits] if digits.to_int() is some(year) => :future(year)
    ["pairs"] => :pairs
    ["town"] => :town
    ["album"] => :album
    ["poster", width, height] => :poster(parse_shape(width, height))
    ["towers"] => :towers
    ["plan"] => :plan(none)
    ["plan", width, height] => :plan(parse_shape(width, height))
    ["replan"] => :replan
    ["swap", one, other] => :swap(club.find(one), club.find(other))
    ["why", name] => :why(club.find(name))
    ["loads"] => :loads
    ["dream"] => :dream
    ["dream", digits] if digits.to_int() is some(year) => :move_dream(year)
    ["dream", width, height, digits] if digits.to_int() is some(year) =>
      :sketch(parse_shape(width, height), year)
    ["cast", name, digits] if digits.to_int() is some(number) => :cast(club.find(name), number)
    ["plan", "dream"] => :plan_dream
    ["rehearse"] => :scheme(:rehearse)
    ["pair", one, other] => :scheme(:pair(club.find(one), club.find(other)))
    ["train"] => :scheme(:train)
    ["feast"] => :scheme(:feast)
    ["lunch", one, other] => :scheme(:lunch(club.find(one), club.find(other)))
    ["invite", name] => :scheme(:invite(club.find(name)))
    ["flat", name] => :scheme(:flat(club.find(name)))
    ["peace"] => :scheme(:peace)
    ["festival"] => :festival
    ["build"] => :build(none)
    ["build", width, height] => :build(parse_shape(width, height))
    ["wait"] => :wait
    ["home"] => :home
    [] if line.is_blank() => :call(:carry_on)
    ["up"] | ["higher"] => :call(:up)
    ["go"] => :call(:go)
    ["top"] => :call(:top)
    ["down"] => :call(:down)
    ["steady", name] => :call(:steady(club.find(name)))
    else => fail Refusal { why: hint(words.first()) }
  }
}

fn parse_shape(width: Str, height: Str) -> Shape {
  if width.to_int() is some(across)
      and Width.of(across) is some(wide)
      and height.to_int() is some(storeys)
      and Height.of(storeys) is some(high) {
    return Shape { width: wide, height: high }
  }

  fail Refusal { why: "A tower is 2, 3 or 4 wide and 5 to 9 high, as in `plan 3 7`." }
}

table Section | title: Str {
  looking     | "Looking around"
  planning    | "Planning a tower"
  dreaming    | "Dreaming of a tower, years ahead"
  scheming    | "Scheming, for a Sunday each"
  square      | "Festival day"
  climbing    | "While a tower stands"
}

data Usage { section: Section, form: Text, meaning: Text }

fn usage(section: Section, form: Str, meaning: Str) -> Usage { Usage { section, form, meaning } }

const usages: List<Usage> = [
  usage(:looking, "advice", "ask Remei what to do with a Sunday"),
  usage(:looking, "club", "everyone who climbs"),
  usage(:looking, "who NAME", "someone's past, their future, and who'd suit them"),
  usage(:looking, "future 20", "who'll be built for which storey in year 20"),
  usage(:looking, "pairs", "the standing pairs, and their trust"),
  usage(:looking, "town", "possible recruits, the rival club, and who's feuding"),
  usage(:looking, "album", "the towers that the club has managed"),
  usage(:looking, "poster 3 7", "take the first poster of that tower down from the wall"),
  usage(:planning, "towers", "every tower, with its points and your chances"),
  usage(:planning, "plan 3 7", "chalk up a tower 3 wide and 7 high (`plan` shows it again)"),
  usage(:planning, "swap NAME NAME", "change two people's places, or bring someone in"),
  usage(:planning, "replan", "rub out your swaps, and start from a fresh lineup"),
  usage(:planning, "why NAME", "all that makes someone wobble"),
  usage(:planning, "loads", "what everyone weighs and carries"),
  usage(:dreaming, "dream 3 9 15", "sketch a 3 de 9 for year 15 (`dream` shows it again)"),
  usage(:dreaming, "dream 17", "move the dream to year 17, with the same people"),
  usage(:dreaming, "cast NAME 17", "put someone in place 17 of the dream"),
  usage(:dreaming, "plan dream", "chalk it up today, with stand-ins where they're needed"),
  usage(:scheming, "rehearse", "the planned tower: trust at every joint, and balance"),
  usage(:scheming, "pair NAME NAME", "two who'll practise together, and gain trust every year"),
  usage(:scheming, "train", "the planned tower's trunk: strength, which slowly fades"),
  usage(:scheming, "feast", "a bigger pinya, which props the base and allows more height"),
  usage(:scheming, "lunch NAME NAME", "seat two together, to end a feud or make a match"),
  usage(:scheming, "invite NAME", "bring a neighbour into the club"),
  usage(:scheming, "flat NAME", "lure a rival's climber to your street (two Sundays)"),
  usage(:scheming, "peace", "lend the rival your pinya, before they take revenge"),
  usage(:square, "festival", "go to the square, for three rounds"),
  usage(:square, "build 3 7", "start a tower (`build` starts the one on the blackboard)"),
  usage(:square, "wait", "give up a round, to let the rain pass"),
  usage(:square, "home", "end the day early"),
  usage(:climbing, "up", "send up the next storey (so does an empty line)"),
  usage(:climbing, "go", "keep going up until it's crowned, or the odds drop"),
  usage(:climbing, "top", "send the children up now, for a lower tower"),
  usage(:climbing, "steady NAME", "talk one person out of their nerves, once a tower"),
  usage(:climbing, "down", "come down. Before the top, it's safe and earns a second try"),
]

fn hint(verb: Str?) -> Text {
  found = usages.first_where(each => each.form.cut(' ').0 == verb)
    else return "I didn't follow that. `help` lists the commands."
  "Try `{found.form}`: {found.meaning}."
}

pub fn show_help(edit out: Page) {
  for section in Section.all {
    out.heading(section.title)
    for each in usages.filter(entry => entry.section == section) {
      out.put("  {each.form.pad_end(17)}{each.meaning}")
    }
  }

  out.heading("Reading a tower")
  out.say(
    "The pinya is the crowd that packs in around the base. On the ground are the baixos, and on them the segons, terços, quarts, quints and sisens. The top three storeys are children: two dosos, the acotxador, and the enxaneta, who crowns the tower with a wave."
  )
  out.say(
    "~Pau~ is quivering, ~~Pau~~ is trembling and !!Pau!! is shaking badly. The kilos at the side are what each person carries. A tower that's crowned and then falls counts for half."
  )
  out.gap()
  out.say(
    "Names need no capitals or accents, and their first letters will do. `quit` leaves.",
    :quiet,
  )
}
