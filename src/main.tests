// These tests run the real main on a simulated machine.
import server/scenarios { CommandResult, run_command }

const hall = """
  \{
    "ceiling": 2400,
    "walls": [[[0, 0], [4000, 0], [4000, 4000], [3000, 4000], [3000, 1000], [0, 1000], [0, 0]]],
    "corridor_centers": [[3500, 500]],
    "start": \{"x": 1000, "y": 500},
    "destination": [[3000, 2000], [4000, 2000], [4000, 4000], [3000, 4000]],
    "items": [\{"name": "chest", "length": 800, "depth": 400, "height": 500}]
  }
  """

fn with_tool(scene: fn()) {
  scenarios.run(main, autostart: false, files: [("hall.json", hall)], scene)
}

test "a survey comes from a file or from standard input" with scenarios {
  with_tool(() => {
    expect run_command("hall.json") == CommandResult { stdout: "chest\n" }
    expect run_command("-", input: hall) == CommandResult { stdout: "chest\n" }
  })
}

test "a survey that can't be used ends the command with 2" with scenarios {
  with_tool(() => {
    expect run_command("x")
      == CommandResult { exit_code: 2, stderr: "sofa-fit: \"x\": no such file or folder\n" }
    expect run_command("-", input: hall.replace("800", "-800")) == CommandResult {
      exit_code: 2,
      stderr: "sofa-fit: -: \"items[0].length\": must be 1 to 1000000\n",
    }
  })
}
