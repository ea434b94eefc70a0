// The whole state of a game, and what each command does to it. Nothing here uses a port.
import random { Rng }
import ./club { Club }
import ./command { Command }
import ./page { Page, Refusal }
import ./roster

pub data Game { rng: Rng, club: Club }

pub fn Game.new(seed: Int) -> Game {
  var rng = random.new(seed)
  founded = club.found(edit rng)
  Game { rng, club: founded }
}

// Answers one line from the player.
pub fn Game.respond(edit self, line: Str) -> Page {
  var out = Page {}
  @obey(command.parse(line, @club), edit out) catch Refusal(refusal) {
    out.say(refusal.why, :uneasy)
  }

  out
}

fn Game.obey(edit self, order: Command, edit out: Page) {
  match order {
    :help => command.show_help(edit out)
    :club => roster.show_members(@club, edit out)
  }
}

// The line that says where things stand, and asks for the next command.
pub fn Game.prompt(self) -> Text { "[Year {@club.year}] club, help or quit?" }
