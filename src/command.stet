// Turns a typed line into a command.
import unicode
import ./club { Club }
import ./page { Page, Refusal }

pub type Command = help | club

pub fn is_quit(line: Str) -> Bool { unicode.lower(line.trim()) is "quit" | "exit" }

pub fn parse(line: Str, _club: Club) -> Command {
  lowered = unicode.lower(line)
  match lowered.words().list() {
    ["help"] | ["?"] => :help
    ["club"] => :club
    else => fail Refusal { why: "I didn't follow that. `help` lists the commands." }
  }
}

pub fn show_help(edit out: Page) {
  out.heading("Commands")
  out.put("  club              everyone who climbs")
}
