import cli
import io
import ./words

// Counts the syllables in each line of a Turkish poem.
data Options { file: cli.File }

Options is cli.Cli { file as "FILE" }

fn main() -> u8 {
  options = cli.read<Options>("hece") catch e { return cli.report(e) }
  text = io.read_text(options.file.path()) catch e { return io.report(1, "hece: {e}") }
  for line in text.lines() { Console.print("{words.syllables(words.split(line))}") }
  0
}
