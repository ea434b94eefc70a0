// These tests run the real main on a simulated machine.
import server/scenarios { run_command }

fn with_tool(scene: fn()) { scenarios.run(main, autostart: false, scene) }

test "a seed gives the same town each time" with scenarios {
  with_tool(() => {
    first = run_command("--seed 5", input: "club\n")
    expect first.exit_code == 0 and first.stdout.contains("Laia Roig")
    expect first.stdout.contains("hands you the whistle")
    expect run_command("--seed 5", input: "club\n") == first
    expect run_command("--seed 6", input: "club\n") != first
  })
}

test "nonsense is answered, and nothing is read after quit" with scenarios {
  with_tool(() => {
    played = run_command("--seed 5", input: concat([[0xff, 0x1b], "\nQuit\nclub\n"]))
    expect played.exit_code == 0 and played.stdout.contains("I didn't follow that.")
    expect not played.stdout.contains("The club:")
  })
}
