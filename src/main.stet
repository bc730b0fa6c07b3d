// The command line. It exits with 1 if a file was left out or there were no poems, with 2 for a
// wrong option or list, and with 3 if output was lost.
import cli
import io
import system
import ./analysis { Analysis, Settings }
import ./collection { Collection }
import ./favorites { Top }
import ./guesses_report
import ./index_report
import ./meter { Share }
import ./pen_names
import ./poem_report
import ./poets_report
import ./suffixes

// Classifies Turkish poems by syllable count, pauses and rhyme scheme. Each PATH is a file that
// holds one poem, or several with --as-sent, or a folder of .txt files.
data Options {
  share: Share = 80,    // the percentage of a poem's lines that must agree
  suffixes: cli.File?,  // the suffixes to set aside, in place of the built-in list
  names: cli.File?,     // poets' other names, in lines such as Ali Işık = Garip Ali, A. Işık
  top: Top = 10,        // how many favorite rhymes and redifs to list
  as_sent: Bool,        // allow old encodings, several poems, bare titles and signatures
  command: Command,
}

type Command =
  | poem(path: Paths)     // show each poem's meter, pauses, rhymes and exceptions
  | index(path: Paths)    // index the poems by form, and list their favorite rhymes
  | poets(path: Paths)    // profile each poet's habits
  | guesses(path: Paths)  // list the titles, names and dates that --as-sent sets aside
  | suffixes              // print the built-in suffix list, to copy and edit

type Paths = List<cli.File> where it.size > 0

Options is cli.Cli {
  share as "--share PERCENT",
  suffixes as "--suffixes FILE",
  names as "--names FILE",
  top as "--top N",
  as_sent as "--as-sent",
  command as "COMMAND"
}

fn complain(exit_code: u8, message: Str) -> u8 {
  io.report(exit_code, "hece: {system.unquoted_line(message)}")
}

fn print(output: [u8]) -> u8 {
  io.with_stdout(add => add(output)) catch e {
    return complain(3, "the output is incomplete: {e.unquoted()}")
  }

  0
}

type BadList { message: Text }

// Returns none if the option wasn't given.
fn read_list<T: Owned, E: Shown>(file: cli.File?, parse: fn([u8]) -> T fails E) -> T? {
  named = try file
  bytes = io.read(named.path()) catch e { fail BadList { message: e.unquoted() } }
  parse(bytes) catch e { fail BadList { message: "{named.text()}: {e}" } }
}

fn settings_from(options: Options) -> Settings {
  list = read_list(options.suffixes, suffixes.parse) else suffixes.built_in()
  names = read_list(options.names, pen_names.parse) else pen_names.empty
  Settings { share: options.share, suffixes: list, as_sent: options.as_sent, names }
}

// The problems come last, where a long report won't scroll them away.
fn report_on(paths: [cli.File], options: Options, render: fn([Analysis]) -> Text) -> u8 {
  settings = settings_from(options) catch e { return complain(2, e.message) }
  var found = Collection.new()
  for path in paths { found.add(path.path(), settings) }

  var exit_code: u8 = if found.poems.is_empty() { 1 } else { print(render(found.poems)) }
  for problem in found.problems {
    exit_code = complain(max(exit_code, 1), "left out {problem}")
  }

  if found.poems.is_empty() { complain(1, "no poems were found") } else { exit_code }
}

fn main() -> u8 {
  options = cli.read<Options>("hece") catch e { return cli.report(e) }
  match options.command {
    :poem(paths) => report_on(paths, options, poems => poems.map(poem_report.render).join("\n"))
    :index(paths) => report_on(paths, options, poems => index_report.render(poems, options.top))
    :poets(paths) => report_on(paths, options, poems => poets_report.render(poems, options.top))
    :guesses(paths) => report_on(paths, Options { ..options, as_sent: true }, guesses_report.render)
    :suffixes => print(suffixes.built_in_text)
  }
}
