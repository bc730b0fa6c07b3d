import cli
import io
import system
import ./analysis { Settings }
import ./meter { Share }
import ./poem
import ./poem_report
import ./suffixes

// Finds the meter, pauses and rhyme scheme of a Turkish poem.
data Options {
  file: cli.File,
  share: Share = 80,  // the percentage of a poem's lines that must agree
}

Options is cli.Cli { file as "FILE", share as "--share PERCENT" }

fn complain(exit_code: u8, message: Str) -> u8 {
  io.report(exit_code, "hece: {system.unquoted_line(message)}")
}

fn main() -> u8 {
  options = cli.read<Options>("hece") catch e { return cli.report(e) }
  bytes = io.read(options.file.path()) catch e { return complain(1, e.unquoted()) }
  parsed = poem.parse(bytes) catch e { return complain(1, e.message()) }
  settings = Settings { share: options.share, suffixes: suffixes.built_in() }
  found = analysis.analyze(options.file.text(), parsed, settings)
  io.with_stdout(add => add(poem_report.render(found))) catch e {
    return complain(3, "the output is incomplete: {e.unquoted()}")
  }

  0
}
