// The command, which reads a passage and saves the pages of a puzzle, or of a set, in a new folder.
import cli
import file_trees
import io
import system
import ./booklet
import ./hints
import ./key
import ./marking
import ./passage { Form }
import ./puzzle { Level, Puzzle, Refusal }
import ./puzzle_set { Count, PuzzleSet }
import ./sheet
import ./svg { Paper }

// Makes a puzzle from the passage in FILE or on standard input, and saves it as SVG pages.
data Options {
  file: cli.FileOrDash?,
  out: cli.File,  // a new or empty folder for the pages
  level: Level = :medium,  // one copy is lost on hard and expert sheets
  verse: Bool,  // keep the lines and stanzas of a poem
  paper: Paper = :a4,  // the size of the pages
  seed: Int?,  // make the same puzzle again (a seed is printed on each page)
  count: Count?,  // make a set of 1 to 60 puzzles, whose answers all differ
  title: Text = "A puzzle for manuscript detectives",  // a line to go under the heading
}

Options is cli.Cli {
  file as "FILE", out as "-o --out FOLDER", level as "-l --level", paper as "--paper"
}

data File { name: Text, contents: Text }
data Output { summary: Text, label: Text, files: List<File> }
data Failure { exit_code: u8, message: Text }

const unsuitable_passage: u8 = 1
const unreadable_input: u8 = 2
const not_saved: u8 = 3

fn read_passage(file: cli.FileOrDash?) -> Text {
  bytes = (io.reader_or_stdin(file?.path()).read_all()) catch e {
    fail Failure { exit_code: unreadable_input, message: "{e}" }
  }

  // UTF-16 without a byte-order mark can be valid UTF-8, but it's full of zeros.
  if not bytes.has(0) and bytes.utf8() is some(text) { return text }
  fail Failure { exit_code: unreadable_input, message: "the passage isn't plain UTF-8 text" }
}

fn explain(refusal: Refusal, level: Level) -> Text {
  match refusal {
    :too_short(room) => "the passage has room for {room.with_noun("mistake", "mistakes")}, and the "
      + "{level.name} level needs {level.copies}. Each takes about two words, with spaces between them"
    :too_repetitive => "the passage repeats itself too much for its mistakes to be told apart"
  }
}

// The folder appears whole or not at all, so it never mixes the pages of two runs.
fn save(folder: Path, files: [File]) {
  options = system.TreeOptions {
    max_total_bytes: Size.largest(),
    mode: 0o666,
    allow_empty_target: true,
  }

  file_trees.save_tree_with(folder, options, (edit writer) => {
    for file in files { writer.add_file(file.name, fill: add => add(file.contents)) }
  })
}

fn numbered(name: Str, svgs: [Text]) -> List<File> {
  List.filled_by(svgs.size, at => File { name: "{name}-{at + 1}.svg", contents: svgs[at] })
}

fn bound(reader: Str, pages: [File], paper: Paper) -> File {
  title = "Who Copied Whose Manuscript: For the {reader}"
  File {
    name: "{reader}.html",
    contents: booklet.bind(title, pages.map(page => page.contents[..]), paper),
  }
}

fn one_puzzle(made: Puzzle, title: Str, paper: Paper) -> Output {
  files = numbered("sheet", sheet.pages(made, title, paper))
    + numbered("key", key.pages(made, title, paper))
  Output { summary: files.map(file => file.name).join(", "), label: made.label(), files }
}

fn whole_set(set: PuzzleSet, title: Str, paper: Paper) -> Output {
  var sheets = List<File>(), keys = List<File>()
  for at, made in set.puzzles {
    (number, header) = ((at + 1).zero_pad(2), puzzle_set.name(at))
    sheets.append(numbered("{number}-sheet", sheet.pages(made, title, paper, header)))
    keys.append(numbered("{number}-key", key.pages(made, title, paper, header)))
  }

  answers = numbered("answers", marking.pages(set, title, paper))
  slips = numbered("hints", hints.pages(set, title, paper))
  for_librarian = answers + slips + keys
  booklets: List<File> = [
    bound("visitors", sheets, paper),
    bound("librarian", for_librarian, paper),
  ]

  summary = set.puzzles.size.with_noun("puzzle", "puzzles")
  Output { summary, label: set.label(), files: sheets + for_librarian + booklets }
}

fn make(text: Str, seed: Int, options: Options) -> Output {
  form: Form = if options.verse { :verse } else { :prose }
  if options.count is some(count) {
    whole_set(puzzle_set.make(text, options.level, seed, count, form), options.title, options.paper)
  } else {
    one_puzzle(puzzle.make(text, options.level, seed, form), options.title, options.paper)
  }
}

fn run(options: Options) {
  text = read_passage(options.file)
  seed = options.seed else Random.below(1_000_000)
  output = make(text, seed, options) catch refusal {
    fail Failure { exit_code: unsuitable_passage, message: explain(refusal, options.level) }
  }

  save(options.out.path(), output.files) catch e {
    advice = match e.code {
      "exists" => ". Give --out a new or empty folder"
      "invalid" => ". Give --out a path that ends in the folder's name"
      "missing" => ". The folder above it has to exist"
      else => ""
    }

    fail Failure { exit_code: not_saved, message: "can't save {options.out.text()}: {e}{advice}" }
  }

  Console.print("Saved {output.summary} in {options.out.text()} ({output.label})")
}

// Left to itself, cli wouldn't name the range for a count such as "ten".
fn with_count_range(take e: cli.Error) -> cli.Error {
  if e.name != "--count" { return e }
  cli.invalid("scribes", "--count has to be a whole number from 1 to 60")
}

fn main() -> u8 {
  options = cli.read<Options>("scribes") catch e { return cli.report(with_count_range(e)) }
  run(options) catch failure {
    return io.report(failure.exit_code, "scribes: {system.unquoted_line(failure.message)}")
  }

  0
}
