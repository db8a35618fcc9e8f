// These tests run the real main on a simulated machine.
import server/scenarios { CommandResult, run_command, start_command }

fn with_tool(scene: fn()) { scenarios.run(main, autostart: false, scene) }

test "traffic prints a line for each packet" with scenarios {
  with_tool(() => {
    expect run_command("traffic --seconds 1 --tick-rate 2")
      == CommandResult { stdout: "0 299\n500000 237\n" }
    expect run_command("traffic --seconds 0").exit_code == 2
    expect run_command("--help").stdout.contains("usage")
  })
}

test "a reader that goes away ends the tool with 141" with scenarios {
  with_tool(() => {
    process = start_command("traffic")
    process.close_output()
    expect process.wait_for_exit(1m) == 141
  })
}
