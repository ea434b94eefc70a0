// These tests run the real main on a simulated machine.
import server/scenarios {
  CommandResult, check_all_or_nothing, read_file_bytes, run_command, start_command, write_file,
}

// Seed 2, in year 1, with a swap on the blackboard.
const saved_before_dreams: [u8] = embed "before_dreams.save"

fn with_tool(scene: fn()) { scenarios.run(main, autostart: false, scene) }

test "a seed gives the same town each time" with scenarios {
  with_tool(() => {
    first = run_command("--seed 5", input: "club\n")
    expect first.exit_code == 0 and first.stdout.contains("Laia Roig")
    expect first.stdout.contains("hands you the whistle")
    expect run_command("--seed 5", input: "club\n") == first
    expect run_command("--seed 6", input: "club\n") != first
  })
}

test "nonsense is answered, and nothing is read after quit" with scenarios {
  with_tool(() => {
    played = run_command("--seed 5", input: concat([[0xff, 0x1b], "\nQuit\nclub\n"]))
    expect played.exit_code == 0 and played.stdout.contains("I didn't follow that.")
    expect not played.stdout.contains("The club:")
  })
}

test "a game that's put down in mid-air goes on just as it would have" with scenarios {
  with_tool(() => {
    first = "pair laia bilal\nfeast\nfestival\nbuild 3 7\nup\nup\n"
    second = "go\ngo\ndown\nhome\nrehearse\ntown\n"
    whole = run_command("whole --seed 1", input: first + second)
    _ = run_command("parts --seed 1", input: first)
    resumed = run_command("parts", input: second)
    expect resumed.stdout.contains("holding it all this time")
    expect resumed.stdout.cut_text("[3 of 7").1 == whole.stdout.cut_text("[3 of 7").1
    expect read_file_bytes("parts") == read_file_bytes("whole")
  })
}

test "a game that's quit in mid-air keeps its quiet word and its dream" with scenarios {
  with_tool(() => {
    input = "dream 3 7 6\nfestival\nbuild 3 7\nup\nup\nsteady vicenc\nquit\ndown\n"
    standing = "  up: 87% to finish the 3 de 7, for 250\n  top: 99% to finish it as a 3 de 6, for 100\n\n[3 of 7 storeys] up, go, top, why NAME or down?\n"
    expect run_command("game --seed 1", input: input).stdout.ends_with(standing)

    resumed = run_command("game", input: "home\nloads\ndown\ndream\n").stdout
    expect resumed.contains("{standing}Not with people in the air!")
    expect resumed.contains(
      "  segons  Vicenç     76.5     66.2       184  Andreu 0                4\n"
    )
    expect resumed.contains("You may try once more in this round, with fresh nerves.\n")
    expect resumed.contains("Try `pair Marina Bilal`, for a trust of 92 by then.\n")
  })
}

test "a dream is saved, and a game that was saved before there were dreams has none"
    with scenarios {
  with_tool(() => {
    write_file("game", saved_before_dreams)
    expect run_command("game", input: "dream\n").stdout.contains("You have no dream.")
    sketched = run_command("game", input: "dream 2 7 5\n").stdout
    expect sketched.contains("The dream: a 2 de 7 in year 5")
    expect run_command("game", input: "dream\n").stdout == sketched
    recast = run_command("game", input: "cast laia 3\n").stdout
    expect recast.contains("   3  dosos      Laia       36.1     25.5        60  Montse 0\n")
    expect run_command("game", input: "dream\n").stdout == recast
  })
}

test "a dream that's been moved is saved with its new year" with scenarios {
  with_tool(() => {
    moved = run_command("game --seed 1", input: "dream 3 7 10\ndream 12\n").stdout
    resumed = run_command("game", input: "dream\n").stdout
    (_, some(rest)) = resumed.cut_text("a 3 de 7 in year 12") else panic("it's for the new year")
    expect moved.ends_with(rest)
    expect run_command("game", input: "dream 11\n").stdout.contains("a 3 de 7 in year 11")
  })
}

test "a first poster of six storeys doesn't contradict Remei, new or from a save" with scenarios {
  with_tool(() => {
    built = run_command("game --seed 2", input: "festival\nbuild 3 6\ngo\ndown\n").stdout
    expect built.contains("We've built six storeys, and on a good day seven.")
    for printed in [built, run_command("game", input: "poster 3 6\n").stdout] {
      expect not printed.contains("NEVER BEFORE")
      expect printed.contains("THE FIRST UNDER YOUR WHISTLE!")
    }
  })
}

test "a file that isn't a sound game is refused, and left alone" (position: u16) with scenarios {
  with_tool(() => {
    _ = run_command("game --seed 1")
    var damaged = read_file_bytes("game") else panic("it was saved")
    at = Int(position) % damaged.size
    if position % 3 == 0 { damaged.truncate(at) } else { damaged[at] ^= 1 }
    write_file("game", damaged)
    expect run_command("game", input: "feast\n") == CommandResult {
      exit_code: 1,
      stderr: "shoulders: that file isn't a saved game, or it's damaged\n",
    }

    expect read_file_bytes("game") == damaged
  })
}

test "a file that was never a game is refused, and left alone" with scenarios {
  with_tool(() => {
    write_file("notes", "shopping list\n")
    expect run_command("notes", input: "feast\n") == CommandResult {
      exit_code: 1,
      stderr: "shoulders: that file isn't a saved game, or it's damaged\n",
    }

    expect read_file_bytes("notes") == "shopping list\n".bytes
  })
}

test "whatever fails, the saved game is the old one or the new one" with scenarios {
  with_tool(() => {
    _ = run_command("game --seed 1")
    check_all_or_nothing("game", input: "festival\n")
  })
}

test "of two games on one file, the second to save is stopped" with scenarios {
  with_tool(() => {
    _ = run_command("game --seed 1")
    slow = start_command("game", has_terminal: true)
    expect scenarios.becomes_true(1s, () => slow.terminal_output().contains("[Year 1"))
    _ = run_command("game", input: "feast\n")
    kept = read_file_bytes("game")
    slow.type_text("train\n")
    expect slow.wait_for_exit(5s) == 1 and read_file_bytes("game") == kept
  })
}

test "posters blaze on a terminal, and a pipe gets plain lines" with scenarios {
  with_tool(() => {
    input = "festival\nbuild 3 5\ngo\ndown\nquit\n"
    piped = run_command("--seed 1", input: input).stdout
    expect piped.contains("STUPENDOUS") and not piped.has(0x1b)

    player = start_command("--seed 1", has_terminal: true)
    player.type_text(input)
    expect player.wait_for_exit(1m) == 0 and player.terminal_output().contains("[1;38;5;226m║")
  })
}
