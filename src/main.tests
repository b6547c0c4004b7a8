// These tests run the real main on a simulated machine.
import server/scenarios { CommandResult, run_command }

const small = """
  allowance 1GB
  internet 8Mbit
  device ada free 1GB hours 0:00-1:00
  file game 120MB for ada
  """

fn with_tool(scene: fn()) {
  files = [("small", small), ("wrong", "allowance lots"), ("empty", "")]
  scenarios.run(main, autostart: false, files: files.map(x => (x.0, x.1.bytes)), scene)
}

fn refusal(message: Str) -> CommandResult {
  CommandResult { exit_code: 2, stderr: "household: {message}\n" }
}

test "a plan is read" with scenarios {
  with_tool(() => {
    expect run_command("small") == CommandResult { stdout: "ada: game\n" }
  })
}

test "a plan that can't be used is refused" with scenarios {
  with_tool(() => {
    expect run_command("x") == refusal("\"x\": no such file or folder")
    expect run_command("empty") == refusal("there's no allowance line")
    expect run_command("wrong")
      == refusal("line 1: expected a size such as 1.5GB, up to 100TB, but found lots")
  })
}
