// These tests run the real main on a simulated machine.
import server/scenarios { run_command }

fn with_tool(scene: fn()) { scenarios.run(main, autostart: false, scene) }

test "prints a riddle of the grade that's asked for" with scenarios {
  with_tool(() => {
    expect run_command("--seed 7").stdout.contains("Key (easy, ")
    expect run_command("--seed 7 --grade hard").stdout.contains("Key (hard, ")
  })
}

test "a random riddle can be made again from its number" with scenarios {
  with_tool(() => {
    first = run_command("")
    seed = first.stdout.words().get(1) else panic("no number was printed")
    expect run_command("--seed {seed}") == first
  })
}

test "a wrong option is refused" with scenarios {
  with_tool(() => {
    for arguments in ["--grade tricky", "--seed 1.5", "--seed 99999999999999999999", "extra"] {
      refusal = run_command(arguments)
      expect refusal.exit_code == 2 and refusal.stdout == ""
    }
  })
}
