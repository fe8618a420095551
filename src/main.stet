// The command, which reads a passage and saves a puzzle's pages in a new folder.
import cli
import file_trees
import io
import system
import ./key
import ./puzzle { Level, Refusal }
import ./sheet
import ./svg { Paper }

// Makes a puzzle from the passage in FILE or on standard input, and saves it as SVG pages.
data Options {
  file: cli.FileOrDash?,
  out: cli.File,  // a new or empty folder for the pages
  level: Level = :medium,  // one copy is lost on hard and expert sheets
  paper: Paper = :a4,  // the size of the pages
  seed: Int?,  // make the same puzzle again (a seed is printed on each page)
  title: Text = "A puzzle for manuscript detectives",  // a line to go under the heading
}

Options is cli.Cli {
  file as "FILE", out as "-o --out FOLDER", level as "-l --level", paper as "--paper"
}

data Page { name: Text, svg: Text }
data Failure { exit_code: u8, message: Text }

const unsuitable_passage: u8 = 1
const unreadable_input: u8 = 2
const not_saved: u8 = 3

fn read_passage(file: cli.FileOrDash?) -> Text {
  bytes = (io.reader_or_stdin(file?.path()).read_all()) catch e {
    fail Failure { exit_code: unreadable_input, message: "{e}" }
  }

  // UTF-16 without a byte-order mark can be valid UTF-8, but it's full of zeros.
  if not bytes.has(0) and bytes.utf8() is some(text) { return text }
  fail Failure { exit_code: unreadable_input, message: "the passage isn't plain UTF-8 text" }
}

fn explain(refusal: Refusal, level: Level) -> Text {
  match refusal {
    :too_short(room) => "the passage has room for {room.with_noun("mistake", "mistakes")}, and the "
      + "{level.name} level needs {level.copies}. Each takes about two words, with spaces between them"
    :too_repetitive => "the passage repeats itself too much for its mistakes to be told apart"
  }
}

// The folder appears whole or not at all, so it never mixes the pages of two puzzles.
fn save(folder: Path, pages: [Page]) {
  options = system.TreeOptions {
    max_total_bytes: Size.largest(),
    mode: 0o666,
    allow_empty_target: true,
  }

  file_trees.save_tree_with(folder, options, (edit writer) => {
    for page in pages { writer.add_file(page.name, fill: add => add(page.svg)) }
  })
}

fn numbered(name: Str, svgs: [Text]) -> List<Page> {
  List.filled_by(svgs.size, at => Page { name: "{name}-{at + 1}.svg", svg: svgs[at] })
}

fn run(options: Options) {
  text = read_passage(options.file)
  seed = options.seed else Random.below(1_000_000)
  made = puzzle.make(text, options.level, seed) catch refusal {
    fail Failure { exit_code: unsuitable_passage, message: explain(refusal, options.level) }
  }

  pages = numbered("sheet", sheet.pages(made, options.title, options.paper))
    + numbered("key", key.pages(made, options.title, options.paper))
  save(options.out.path(), pages) catch e {
    advice = match e.code {
      "exists" => ". Give --out a new or empty folder"
      "invalid" => ". Give --out a path that ends in the folder's name"
      "missing" => ". The folder above it has to exist"
      else => ""
    }

    fail Failure { exit_code: not_saved, message: "can't save {options.out.text()}: {e}{advice}" }
  }

  names = pages.map(page => page.name).join(", ")
  Console.print("Saved {names} in {options.out.text()} ({made.label()})")
}

fn main() -> u8 {
  options = cli.read<Options>("scribes") catch e { return cli.report(e) }
  run(options) catch failure {
    return io.report(failure.exit_code, "scribes: {system.unquoted_line(failure.message)}")
  }

  0
}
