// These tests run the real main on a simulated machine.
import server/scenarios { CommandResult, run_command }

test "counts the syllables of each line" with scenarios {
  scenarios.run(main, autostart: false, files: [("a.txt", "Işık ol\ngel\n")], () => {
    expect run_command("a.txt") == CommandResult { stdout: "3\n1\n" }
  })
}
