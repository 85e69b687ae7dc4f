// These tests run the real main on a simulated machine.
import server/scenarios { CommandResult, run_command }

fn with_tool(scene: fn()) { scenarios.run(main, autostart: false, scene) }

fn refusal(message: Str) -> CommandResult {
  CommandResult { exit_code: 2, stderr: "crank: {message}\n" }
}

test "a bad argument is named, and nothing else is printed" with scenarios {
  with_tool(() => {
    expect run_command("-r 15 6 1d75m")
      == refusal(`"1d75m": minutes and seconds have to be less than 60`)
    expect run_command("-r 15 -r 21,0 6")
      == refusal(`"21,0": expected hole counts from 1 to 10000, such as 15,16,17`)
  })
}

test "it needs rings, a job and a real ratio" with scenarios {
  with_tool(() => {
    for arguments in ["", "6", "-r 15", "-r 15 6 --ratio 0"] {
      outcome = run_command(arguments)
      expect outcome.exit_code == 2 and outcome.stdout == ""
    }
  })
}
