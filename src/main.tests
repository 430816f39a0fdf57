// Runs the real main on a simulated machine. The tests in command_tests/ share these helpers.
import server/scenarios { CommandResult, start_command }

pub const survey = """
  income,aid,region,wave
  210,10,north,1
  340,0,south,2
  185,2.5,east,2
  """

pub fn with_tool(scene: fn()) {
  scenarios.run(main, autostart: false, files: [("survey.csv", survey)], scene)
}

pub fn printed(lines: Str) -> CommandResult { CommandResult { stdout: "{lines}\n" } }

pub fn refused(message: Str) -> CommandResult {
  CommandResult { exit_code: 2, stderr: "formula: {message}\n" }
}

pub fn warned(messages: [Text]) -> Text {
  messages.map(message => "formula: warning: {message}\n").join("")
}

test "a reader that goes away ends the tool with 141" with scenarios {
  with_tool(() => {
    process = start_command("expand a")
    process.close_output()
    expect process.wait_for_exit(1m) == 141
  })
}
