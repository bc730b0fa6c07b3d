// The examples in README.md.
import server/scenarios { CommandResult, run_command, write_file }
import ../main { with_tool }

const readme: [u8] = embed "../../README.md"
const samples = embed "../../samples/"

// Returns what README.md shows below a command, from the lines that follow it.
fn shown_output(following: [Text]) -> Text {
  end = following.find_where(line => not line.is_empty() and not line.starts_with("    "))
  shown = following[..end else following.size].map(line => line.trim_prefix("    "))
  "{shown.join("\n").trim_end()}\n"
}

test "each command in README.md prints what's shown below it" with scenarios {
  lines = readme.utf8_lossy().lines().map(line => copy line)
  with_tool(() => {
    for (name, bytes) in samples { write_file("samples/{name}", bytes) }
    var tried = 0
    for at, line in lines {
      command = line.strip_prefix("    $ tmp/main ") else continue
      expect run_command(command) == CommandResult { stdout: shown_output(lines[at + 1..]) }
      tried += 1
    }

    expect tried > 0
  })
}
