// The whole state of a game, and what each command does to it. Nothing here uses a port.
import random { Rng }
import ./blackboard
import ./club { Club, Id }
import ./command { Command }
import ./page { Page, Refusal }
import ./plans { Plans }
import ./roster
import ./shape { Shape }

pub data Game { rng: Rng, club: Club, plans: Plans }

pub fn Game.new(seed: Int) -> Game {
  var rng = random.new(seed)
  founded = club.found(edit rng)
  Game { rng, plans: Plans(founded, Shape { width: 3, height: 6 }), club: founded }
}

// Answers one line from the player.
pub fn Game.respond(edit self, line: Str) -> Page {
  var out = Page {}
  @obey(command.parse(line, @club), edit out) catch Refusal(refusal) {
    out.say(refusal.why, :uneasy)
  }

  out
}

fn Game.obey(edit self, order: Command, edit out: Page) {
  match order {
    :help => command.show_help(edit out)
    :club => roster.show_members(@club, edit out)
    :towers => blackboard.show_towers(@club, false, edit out)
    :plan(wanted) => {
      if wanted is some(chosen) { @plans.choose(@club, chosen) }
      @show_plan(edit out)
    }
    :replan => {
      @plans.replan(@club)
      @show_plan(edit out)
    }
    :swap(one, other) => {
      @plans.swap(@club, one, other)
      @show_plan(edit out)
    }
    :why(id) => @show_why(id, edit out)
    :loads => blackboard.show_loads(
      @club,
      @plans.current,
      blackboard.expected(@club, @plans.current, false),
      edit out,
    )
  }
}

fn Game.show_plan(self, edit out: Page) {
  blackboard.show_plan(@club, @plans.current, false, edit out)
}

fn Game.show_why(self, id: Id, edit out: Page) {
  tower = @plans.current
  at = tower.people.find(id) else fail Refusal { why: "{@club.name(id)} isn't in this tower." }
  blackboard.show_why(@club, tower, at, blackboard.expected(@club, tower, false)[at], edit out)
}

// The line that says where things stand, and asks for the next command.
pub fn Game.prompt(self) -> Text { "[Year {@club.year}] plan, help or quit?" }
