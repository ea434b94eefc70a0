// Reads the player's lines, and prints the game's answers.
import cli
import io
import tasks
import ./command
import ./game { Game }
import ./page { Page }
import ./saving { SaveFile }

// Room on Your Shoulders: run a Catalan human tower club for thirty years.
data Options {
  file: cli.File?,  // where the game is kept. It's resumed if the file exists
  seed: Int?,       // for a new game, the same number gives the same town and luck
}

Options is cli.Cli { file as "FILE" }

fn show(out: Page) {
  is_terminal = Terminal.is_terminal(:output)
  has_colour = is_terminal and Env.get("NO_COLOR") is none
  for at, line in out.lines {
    if is_terminal and out.pauses.has(at) { _ = tasks.sleep(350ms) }
    if has_colour and line.tone != :plain {
      Console.print("\u{1b}[{line.tone.colour}m{line.text}\u{1b}[0m")
    } else {
      Console.print(line.text)
    }
  }
}

fn play(options: Options) {
  var file: SaveFile? = none, saved: Game? = none
  if options.file is some(named) {
    opened = SaveFile.open(named.path())
    saved = opened.game()
    file = opened
  }

  is_new = saved is none
  var current = saved else Game(options.seed else Random.below(1_000_000))
  var answer = if is_new { current.opening() } else { current.resumption() }
  if file is none {
    answer.bullet(
      "This game won't be saved. To keep one, start the program with the name of a file.",
      :quiet,
    )
  }

  var input = io.stdin()
  loop {
    // Saving comes first, so that nothing the player has seen can be lost.
    if edit file is some(kept) { kept.keep(current) }
    answer.gap()
    answer.say(current.prompt(), :heading)
    show(answer)

    bytes = input.read_line() else return
    line = bytes.utf8_lossy()
    if command.is_quit(line) { return }
    answer = current.respond(line)
  }
}

fn main() -> u8 {
  options = cli.read<Options>("shoulders") catch e { return cli.report(e) }
  play(options) catch e { return io.report(1, "shoulders: {e}") }
  0
}
