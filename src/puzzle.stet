// Makes a puzzle, by passing a passage down a random family of scribes.
import random { Rng }
import ./bidi { PlacedPassage }
import ./passage { Form, Word }
import ./placement
import ./readings
import ./scribe { Mistake }
import ./stemma { Manuscript, Stemma, original, was_made }

// `copies` counts the lost one too. A short passage gets fewer `mistakes`, down to one a copy.
pub table Level | copies: Size | mistakes: Size | has_lost_copy: Bool {
  easy          | 4            | 4              | false
  medium        | 6            | 8              | false
  hard          | 7            | 10             | true
  expert        | 9            | 14             | true
}

// These keep a tree small enough to draw on one page.
const max_generations = 4
const max_childless_copies = 4

const max_attempts = 200
const survivor_letters: [Char] = ['A', 'B', 'C', 'D', 'E', 'F', 'G', 'H']
pub const original_letter: Char = 'O'
pub const lost_letter: Char = 'X'

pub type Puzzle {
  pub readonly level: Level,
  pub readonly form: Form,
  pub readonly seed: Int,
  pub readonly words: List<Word>,
  pub readonly placed: PlacedPassage,  // The same words, as the pages have to draw them.
  pub readonly tree: Stemma,
  pub readonly letters: List<Char>,  // The name of each of the tree's manuscripts.
}
  claim suits(@tree.manuscripts, @level)
  claim are_names(@letters, @tree.manuscripts)
  claim every manuscript in @tree.manuscripts { shows_all(ids_of(@words), manuscript.mistakes) }
  claim every mistake: Mistake {
    if was_made(@tree.manuscripts, mistake) { placement.avoids_twins(@words, mistake) }
  }
  claim every mistake: Mistake {
    if was_made(@tree.manuscripts, mistake) { placement.is_on_whole_words(@words, mistake) }
  }
  claim not @words.is_empty() and passage.are_numbered(@words)
  claim every mistake: Mistake {
    if @form is :verse and was_made(@tree.manuscripts, mistake) {
      placement.is_on_one_line(@words, mistake)
    }
  }

// The sheet says that one copy is lost if the level has one, and otherwise that all have survived.
pub spec fn suits(tree: [Manuscript], level: Level) -> Bool {
  tree.size == 1 + level.copies
    and tree.count(each => each.is_lost) == if level.has_lost_copy { 1 } else { 0 }
}

// No two manuscripts share a letter. O is the original, and X is a copy just if that copy is lost.
pub spec fn are_names(letters: [Char], tree: [Manuscript]) -> Bool {
  letters.size == tree.size
    and letters.all_distinct(letter => letter)
    and every at, letter in letters {
      (letter == 'O') == (at == original) and (letter == 'X') == tree[at].is_lost
    }
}

pub spec fn ids_of(words: [Word]) -> [Int] { words.map(word => word.id) }

// A copy with these mistakes has a text that can't be explained without every one of them.
pub spec fn shows_all(ids: [Int], mistakes: [Mistake]) -> Bool {
  readings.are_evident(mistakes, ids, scribe.copy_of(ids, mistakes, ids.size))
}

pub type Refusal = too_short(room: Int) | too_repetitive

pub fn make(text: Str, level: Level, seed: Int, form: Form) -> Puzzle {
  claim if succeeds {
    result.words == passage.split(text)
      and result.level == level
      and result.seed == seed
      and result.form == form
  }

  // The form has no say in this, so verse is too short just when prose is.
  claim (fails Refusal.too_short(_)) == (placement.capacity(passage.split(text)) < level.copies)

  words = passage.split(text)
  room = placement.capacity(words)
  if room < level.copies { fail Refusal.too_short(room) }

  // A passage that's more than half full has little room for swaps, and is hard to read.
  count = (room / 2).clamp(level.copies, level.mistakes)
  var rng = random.new(seed)
  for _ in 0..max_attempts {
    mistakes = placement.choose(words, count, edit rng, form)
    tree = grow_tree(level, mistakes, edit rng)
    if is_legible(words, tree) {
      letters = deal_letters(tree, edit rng)
      return Puzzle { level, form, seed, words, placed: bidi.place(words, form), tree, letters }
    }
  }

  fail Refusal.too_repetitive
}

// Whether each manuscript's text can only be explained by its real mistakes. In a passage that
// repeats itself, even mistakes that are far apart can add up to look like others.
fn is_legible(words: [Word], tree: Stemma) -> Bool {
  claim if result {
    every manuscript in tree.manuscripts { shows_all(ids_of(words), manuscript.mistakes) }
  }

  ids = words.map(word => word.id)
  for manuscript in tree.manuscripts {
    copied = scribe.transcribe(manuscript.mistakes, 0, words.size).map(position => ids[position])
    prove copied == scribe.copy_of(ids, manuscript.mistakes, ids.size)
    if not readings.all_include(ids, copied, manuscript.mistakes) { return false }
  }

  true
}

// Draws trees until one suits the level. At every level, that takes only a few tries.
fn grow_tree(level: Level, mistakes: [Mistake], edit rng: Rng) -> Stemma {
  claim suits(result.manuscripts, level)
  claim every mistake: Mistake {
    if was_made(result.manuscripts, mistake) { mistakes.has(mistake) }
  }

  loop {
    var tree = Stemma.new()
    for own in deal_mistakes(mistakes, level.copies, edit rng) {
      invariant tree.manuscripts.count(each => each.is_lost) == 0

      // allow(slow-guard): it compares a few dozen mistakes at most
      tree.add_copy(rng.below(tree.manuscripts.size), own)
    }

    if not is_well_shaped(tree) { continue }
    if not level.has_lost_copy { return tree }

    lost = rng.between(1, level.copies)
    if tree.may_withhold(lost) {
      tree.withhold(lost)
      return tree
    }
  }
}

// A single line of copies is dull, and so is a tree in which nobody inherits anything.
fn is_well_shaped(tree: Stemma) -> Bool {
  2 <= tree.generations_below(original) <= max_generations
    and 2 <= tree.breadth(original) <= max_childless_copies
}

// Shares the mistakes among the scribes, as evenly as they go.
fn deal_mistakes(mistakes: [Mistake], scribes: Size, edit rng: Rng) -> List<List<Mistake>> {
  claim result.size == scribes
  claim every share in result {
    every mistake in share { mistakes.has(mistake) }
  }

  var shares = List.filled(scribes, List<Mistake>())
  for turn, mistake in rng.sample(mistakes, mistakes.size) { shares[turn % scribes].push(mistake) }
  rng.shuffle(edit shares)
  shares
}

// The survivors' letters are shuffled, or their order would show which copies are the older ones.
fn deal_letters(tree: Stemma, edit rng: Rng) -> List<Char> {
  proved require tree.manuscripts.count(each => each.is_lost) <= 1
  claim are_names(result, tree.manuscripts)

  copies = tree.manuscripts[1..]
  var unused = copy survivor_letters[..copies.count(each => not each.is_lost)]
  spec in_order = unused
  rng.shuffle(edit unused)
  proof permutation_distinct(unused, in_order, letter => letter)

  var letters: List<Char> = [original_letter]
  for done, each in copies {
    invariant unused.all_distinct(letter => letter)
    invariant every letter in unused { 'A' <= letter <= 'H' and not letters.has(letter) }
    invariant are_names(letters, tree.manuscripts[..1 + done])

    letters.push(if each.is_lost { lost_letter } else { unused.remove(0) })
  }

  letters
}

// Returns the positions of the surviving copies, in the order of their letters.
pub fn Puzzle.survivors(self) -> List<Size> {
  claim every at: Size {
    result.has(at) == (0 < at < @tree.manuscripts.size and not @tree.manuscripts[at].is_lost)
  }

  claim every place in 1..result.size { @letters[result[place - 1]] < @letters[result[place]] }

  var survivors = List<Size>()
  for at in 1..@tree.manuscripts.size {
    invariant survivors.all_distinct(each => each) and every each in survivors { each < at }

    if not @tree.manuscripts[at].is_lost { survivors.push(at) }
  }

  survivors.sorted_by(at => @letters[at])
}

// Returns the letter of each copy's parent, by the copy's own.
pub fn Puzzle.answer(self) -> Map<Char, Char> {
  claim every letter: Char {
    every parent: Char {
      (result.get(letter) == parent) == was_copied_from(self, letter, parent)
    }
  }

  var parents = Map<Char, Char>()
  for at in 1..@letters.size {
    invariant every done in 1..at {
      parents.get(@letters[done]) == @letters[@tree.manuscripts[done].parent]
    }

    invariant every letter, _ in parents {
      any done in 1..at { @letters[done] == letter }
    }

    parents[@letters[at]] = @letters[@tree.manuscripts[at].parent]
  }

  parents
}

pub spec fn was_copied_from(puzzle: Puzzle, letter: Char, parent: Char) -> Bool {
  any at in 1..puzzle.tree.manuscripts.size {
    puzzle.letters[at] == letter and puzzle.letters[puzzle.tree.manuscripts[at].parent] == parent
  }
}

// This is printed on every page, so that a key can be matched to its sheet.
pub fn Puzzle.label(self) -> Text { "{@settings()} · seed {@seed}" }

// Names what it takes to make the puzzle again, besides its passage and its seed.
pub fn Puzzle.settings(self) -> Text {
  match @form {
    :prose => "{@level.name}"
    :verse => "{@level.name} · verse"
  }
}
