// These tests run the real main on a simulated machine.
import server/scenarios { CommandResult, run_command }

const two_exercises = """
  learner,exercise,passed
  kid-1,Print,1
  kid-1,Loops,0
  kid-2,Print,1
  kid-2,Loops,0
  kid-3,Print,1
  kid-3,Loops,0
  kid-3,Loops,1
  kid-4,Print,0
  kid-4,Loops,1
  """

fn with_tool(scene: fn()) {
  scenarios.run(main, autostart: false, files: [("in.csv", two_exercises)], scene)
}

fn refusal(exit_code: u8, message: Str) -> CommandResult {
  CommandResult { exit_code, stderr: "ruler: {message}\n" }
}

test "reads a file or standard input" with scenarios {
  with_tool(() => {
    expect run_command("in.csv").stdout.contains("8 first attempts")
    expect run_command("-", input: two_exercises) == run_command("in.csv")
  })
}

test "input that can't be used is refused" with scenarios {
  with_tool(() => {
    expect run_command("x") == refusal(2, "\"x\": no such file or folder")
    expect run_command("-", input: "")
      == refusal(1, "line 1: the header needs the columns learner, exercise and passed")
    expect run_command("-", input: "learner,exercise,passed\na,,1")
      == refusal(1, "line 2: the exercise is blank")
    expect run_command("-", input: "learner,exercise,passed\na,x")
      == refusal(1, "line 2: a row has a different number of cells than the header")
  })
}
