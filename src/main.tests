// These tests run the real main on a simulated machine.
import server/scenarios { CommandResult, run_command, write_file }

const example_parts: [u8] = embed "../example/parts.csv"

fn with_tool(scene: fn()) {
  scenarios.run(main, autostart: false, files: [("parts.csv", example_parts)], scene)
}

fn refusal(message: Str) -> CommandResult {
  CommandResult { exit_code: 1, stderr: "offcut: {message}\n" }
}

test "build reads the list of parts" with scenarios {
  with_tool(() => {
    expect run_command("build parts.csv") == CommandResult { stdout: "8 parts\n" }
    expect run_command("build x") == refusal("x: no such file or folder")

    write_file("bad.csv", "name,length,width,value,grain\na,1,1,1,yes\n")
    expect run_command("build bad.csv")
      == refusal("bad.csv: line 2: the grain must be length or any")
  })
}
