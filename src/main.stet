import cli
import io
import ./poem

// Counts the syllables in each line of a Turkish poem.
data Options { file: cli.File }

Options is cli.Cli { file as "FILE" }

fn main() -> u8 {
  options = cli.read<Options>("hece") catch e { return cli.report(e) }
  bytes = io.read(options.file.path()) catch e { return io.report(1, "hece: {e}") }
  parsed = poem.parse(bytes) catch e { return io.report(1, "hece: {e.message()}") }
  for line in parsed.lines { Console.print("{line.syllables()}") }
  0
}
