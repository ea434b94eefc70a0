// Reads the player's lines, and prints the game's answers.
import cli
import io
import tasks
import ./command
import ./game { Game }
import ./page { Page }

// Room on Your Shoulders: run a Catalan human tower club for thirty years.
data Options {
  seed: Int?,  // the same number gives the same town, and the same luck
}

Options is cli.Cli

fn show(out: Page) {
  is_terminal = Terminal.is_terminal(:output)
  has_colour = is_terminal and Env.get("NO_COLOR") is none
  for at, line in out.lines {
    if is_terminal and out.pauses.has(at) { _ = tasks.sleep(350ms) }
    if has_colour and line.tone != :plain {
      Console.print("\u{1b}[{line.tone.colour}m{line.text}\u{1b}[0m")
    } else {
      Console.print(line.text)
    }
  }
}

fn play(options: Options) {
  var current = Game(options.seed else Random.below(1_000_000)), input = io.stdin()
  show(current.opening())
  loop {
    var prompt = Page {}
    prompt.gap()
    prompt.say(current.prompt(), :heading)
    show(prompt)

    bytes = input.read_line() else return
    line = bytes.utf8_lossy()
    if command.is_quit(line) { return }
    show(current.respond(line))
  }
}

fn main() -> u8 {
  options = cli.read<Options>("shoulders") catch e { return cli.report(e) }
  play(options) catch e { return io.report(1, "shoulders: {e}") }
  0
}
