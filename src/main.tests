// These tests run the real main on a simulated machine.
import server/scenarios { CommandResult, read_file, run_command }

fn with_tool(scene: fn()) {
  scenarios.run(main, autostart: false, files: [("deck", "T1 A RIVER\r\nEJ")], scene)
}

fn refused(message: Str) -> CommandResult {
  CommandResult { exit_code: 2, stderr: "xsupdate: {message}\n" }
}

test "the deck is copied, and never overwritten" with scenarios {
  with_tool(() => {
    expect run_command("deck -o new") == CommandResult {}
    expect read_file("new") == "T1 A RIVER\r\nEJ"
    expect run_command("deck -o ./deck") == refused("--out names one of the input files")
    expect run_command("x -o new") == refused("\"x\": no such file or folder")
  })
}
