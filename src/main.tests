// These tests run the real main on a simulated machine.
import server/scenarios { CommandResult, run_command }

test "a tag is printed in both spellings" with scenarios {
  scenarios.run(main, autostart: false, () => {
    expect run_command("", input: "3D91C2C4D44CE\n")
      == CommandResult { stdout: "985.121002345678 3D9.1C2C4D44CE\n" }
  })
}
