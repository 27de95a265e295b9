// These tests run the real main on a simulated machine.
import server/scenarios { CommandResult, run_command }

fn with_tool(scene: fn()) { scenarios.run(main, autostart: false, files: [], scene) }

test "generate prints the fugue of its seed" with scenarios {
  with_tool(() => {
    expected = score.to_text(composer.compose(3, 5).notes())
    expect run_command("generate --seed 3 --entries 5") == CommandResult { stdout: expected }
  })
}

test "a wrong command line exits with 2" with scenarios {
  with_tool(() => {
    too_few = run_command("generate --entries 4")
    expect too_few.exit_code == 2 and too_few.stderr.contains("from 5 to 10000")
    expect run_command("sing").exit_code == 2
    expect run_command("--help").stdout.contains("usage")
  })
}
