// Reads the poems in the files and folders that the user named.
import io
import ./analysis { Analysis, Settings }
import ./as_sent
import ./poem { Poem }

// `problems` says why each file or folder was left out. `seen` has each file's device and inode.
pub type Collection {
  pub readonly poems: List<Analysis>,
  pub readonly problems: List<Text>,
  seen: Set<(Int, Int)>,
}
  // No file gives two poems unless they're shown to share it, and one that gives none has a
  // problem.
  claim @poems.count(poem => not poem.shares_file) <= @seen.size <= @poems.size + @problems.size
  claim every method {
    (old @poems).is_prefix_of(@poems) and (old @problems).is_prefix_of(@problems)
  }

pub fn Collection.new() -> Collection { Collection { poems: [], problems: [], seen: Set() } }

fn poems_in(bytes: [u8], settings: Settings) -> List<Poem> {
  if settings.as_sent { return as_sent.parse(bytes, settings.names) }
  [settings.names.credit(poem.parse(bytes))]
}

// Whatever the list of names, a file has the same poems but for their poets.
pub proof fn names_change_only_poets(bytes: [u8], x: Settings, y: Settings) {
  require x.as_sent == y.as_sent
  claim if poems_in(bytes, x) returns p and poems_in(bytes, y) returns q {
    p.size == q.size and every at, one in p { q[at] == Poem { ..one, poet: q[at].poet } }
  }
}

fn Collection.add_file(edit self, path: Path, stat: io.Stat, settings: Settings) {
  // A new file becomes poems under its own name, or else a problem. Only one that's read as sent
  // gives several.
  claim @seen.has((stat.device, stat.inode))
  claim if (old @seen).has((stat.device, stat.inode)) {
    identical(self, old self)
  } else if settings.as_sent and @poems.size > old @poems.size {
    @problems.size == old @problems.size
  } else {
    @poems.size + @problems.size == old @poems.size + old @problems.size + 1
  }

  // Each poem that's found in it is added once.
  claim if last poems_in returned found { @poems[old @poems.size..].map(one => one.poem) == found }
  claim every poem in @poems[old @poems.size..] { poem.file == path.display() }

  // A file is read once, even if it's named twice or is also in a folder that was named.
  if @seen.has((stat.device, stat.inode)) { return }
  @seen.add((stat.device, stat.inode))

  bytes = io.read(path) catch e { return @problems.push(e.unquoted()) }
  parsed = poems_in(bytes, settings) catch e { return @problems.push("{path.display()}: {e}") }

  shares_file = parsed.size > 1
  for one in take parsed {
    @poems.push(analysis.analyze(path.display(), one, settings, shares_file))
  }
}

// Follows a link.
fn stat_of(path: Path) -> io.Stat { io.stat(path) else fail io.error(path, :missing) }

// A title may begin with an ellipsis, as "...ve aşk" does.
fn is_hidden(relative_path: Str) -> Bool {
  relative_path.split('/').any(name => name.starts_with(".") and not name.starts_with(".."))
}

fn Collection.add_folder(edit self, folder: Path, settings: Settings) {
  entries = io.walk(folder, below => not is_hidden(below), on_failure: (_, e) => {
    @problems.push(e.unquoted())
  })

  for entry in entries {
    is_text = entry.name.lower_ascii().ends_with(".txt")
    if not is_text or is_hidden(entry.name) or entry.stat.kind is :folder { continue }
    stat = stat_of(entry.path) catch e {
      @problems.push(e.unquoted())
      continue
    }

    if stat.kind is :file {
      @add_file(entry.path, stat, settings)
    } else if stat.kind is not :folder {
      // Reading a pipe could wait forever.
      @problems.push(io.error(entry.path, :not_file).unquoted())
    }
  }
}

// Adds a file, or the .txt files in and below a folder.
pub fn Collection.add(edit self, path: Path, settings: Settings) {
  stat = stat_of(path) catch e { return @problems.push(e.unquoted()) }
  if stat.kind is :folder {
    @add_folder(path, settings) catch e { @problems.push(e.unquoted()) }
  } else {
    @add_file(path, stat, settings)
  }
}
