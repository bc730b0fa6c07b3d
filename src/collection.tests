import file_details
import system { FakeDisk }
import ./suffixes

const settings = Settings { share: 80, suffixes: suffixes.built_in() }

with Fs, Disk, FileInfo, FileControl = FakeDisk.new()

type Content = verse | blank | not_utf8 | two_titles | denied

// Each file is in all/, and may have a second name there.
type Alias = no_alias | hard_link | symlink

data File { content: Content, is_nested: Bool, alias: Alias, is_named: Bool }
type Files = List<File> where it.size <= 5

// Every name of the file has `poem-N` in it.
fn File.write(self, number: Int) -> Path {
  top: Path = "all"
  below = if @is_nested { "a/b/poem-{number}.txt" } else { "poem-{number}.TXT" }
  path = top.inside(below) else panic("it has no ..")
  match @content {
    :verse | :denied => io.save(path, "gel\nkal")
    :blank => io.save(path, "\n")
    :not_utf8 => io.save(path, [0xfd])
    :two_titles => io.save(path, "Title: a\ngel\nTitle: b")
  }

  match @alias {
    :no_alias => {}
    :hard_link => file_details.make_hard_link(path, "all/a/also-poem-{number}.txt")
    :symlink =>
      file_details.make_symlink_below(io.Folder.open_to_edit(top), "to-poem-{number}.txt", below)
  }

  if @content is :denied { file_details.chmod(path, 0) }
  path
}

fn Collection.mentions(self, name: Str) -> (Int, Int) {
  (@poems.count(poem => poem.file.contains(name)), @problems.count(text => text.contains(name)))
}

test "however a file is reached, it's one poem or one problem" (files: Files, folder_first: Bool) {
  io.make_folders("all/a/b")
  var named = List<Path>()
  for number, file in files {
    path = file.write(number)
    if file.is_named { named.push(path) }
  }

  var found = Collection.new()
  if folder_first { found.add("all", settings) }
  for path in named { found.add(path, settings) }
  found.add("all/a", settings)
  found.add("./all", settings)

  expect found.poems.size + found.problems.size == files.size
  for number, file in files {
    expect found.mentions("poem-{number}.") == if file.content is :verse { (1, 0) } else { (0, 1) }
  }
}

test "a link to a folder is passed over, even if it's named like a poem" {
  Fs.files["all/inner/poem.txt"] = copy "gel".bytes
  file_details.make_symlink_below(io.Folder.open_to_edit("all"), "more.txt", "inner")

  var found = Collection.new()
  found.add("all", settings)
  expect found.problems == []
  expect found.poems.map(poem => copy poem.file) == ["all/inner/poem.txt"]
}

test "folders and links to them add nothing, whatever they're called" {
  folder = each("inner", "inner.txt")
  link = each("more", "more.txt", "MORE.TXT", ".more.txt")
  Fs.files["all/{folder}/poem.txt"] = copy "gel".bytes
  top = io.Folder.open_to_edit("all")
  file_details.make_symlink_below(top, link, folder)
  file_details.make_symlink_below(top, "again-{link}", link)

  var found = Collection.new()
  found.add("all", settings)
  expect (found.poems.size, found.problems.size) == (1, 0)
}

test "a poem is only passed over if a name on its path begins with just one dot" {
  dots = [each(0..=3), each(0..=3), each(0..=3)]
  rest = each("ve aşk", " .a")
  path = "all/" + dots.map(count => ".".repeat(count) + rest).join("/") + ".txt"
  Fs.files[path] = copy "gel".bytes

  var found = Collection.new()
  found.add("all", settings)
  expect found.problems == []
  expect found.poems.map(poem => copy poem.file) == if dots.has(1) { [] } else { [path] }
}

test "a folder that can't be read is named, and those beside it are still read" {
  for name in ["a", "b", "c"] { Fs.files["all/{name}/poem.txt"] = copy "gel".bytes }
  file_details.chmod("all/b", 0)

  var found = Collection.new()
  found.add("all", settings)
  expect found.poems.map(poem => copy poem.file) == ["all/a/poem.txt", "all/c/poem.txt"]
  expect found.mentions("all/b") == (0, 1)

  found.add("all/b", settings)
  expect found.mentions("all/b") == (0, 2)
}

test "whatever call to the disk fails, no poem is lost in silence" {
  for name in ["top.txt", "inner/low.txt"] { Fs.files["all/{name}"] = copy "gel".bytes }
  failing = each(0..=30)
  Fs.failing_calls = [failing]

  var found = Collection.new()
  found.add("all", settings)
  blamed = found.problems.map(problem => copy problem.cut(':').0)
  for path in ["all/top.txt", "all/inner/low.txt"] {
    expect found.mentions(path).0 + blamed.count(name => path.starts_with(name)) == 1
  }

  // So the first call does fail, and the numbers reach past the last.
  if failing == 0 {
    expect Fs.failing_calls.is_empty() and found.poems.is_empty()
  }

  if failing == 30 { expect not Fs.failing_calls.is_empty() }
}
