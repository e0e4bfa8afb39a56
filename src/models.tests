import random
import sim
import ./forest { Feature, Tree, one_split }
import ./library { Library }
import ./sketches
import ./trainer

const credit: [u8] = embed "../examples/credit.txt"
const regions: [u8] = embed "../examples/regions.txt"
const sparse: [u8] = embed "../examples/sparse.txt"

fn with_one_feature(take tree: Tree, is_categorical: Bool = false) -> Forest {
  Forest { features: [Feature { name: "a", constraint: :free, is_categorical }], trees: [tree] }
}

test "a split outside the width, or a leaf that isn't finite, is stopped as it leaves the library" {
  sim.allow_panics(max_attempts)
  (feature, leaf) = each((1, 0.0), (0, F64.nan()), (0, F64.infinity()))
  wrong = with_one_feature(one_split(feature, right: leaf))
  for _ in 0..max_attempts { Library.forest.answer_next(:ok(wrong)) }
  expect Model.load(credit) fails LibraryDown {}
}

test "a split on a set that's missing, or of a numeric feature, is stopped as it leaves the library" {
  sim.allow_panics(max_attempts)
  (set, is_categorical) = each((1, true), (0, false))
  wrong = with_one_feature(Tree { ..one_split(0, :in_set(set)), sets: [[1]] }, is_categorical)
  for _ in 0..max_attempts { Library.forest.answer_next(:ok(wrong)) }
  expect Model.load(credit) fails LibraryDown {}
}

test "a model isn't loaded if the library scores by other trees than the ones that it reports" {
  // A leaf, a threshold by a hair, and a default direction.
  (before, after) = each(("720", "721"), ("40000", "39999.99999999999"), ("=10 8", "=8 8"))
  model = Model.load(credit.replace(before, after))
  reported = model.forest
  Library.forest.answer_next(:ok(reported))
  expect Model.load(credit) fails WrongScores {}
}

test "a model isn't loaded if the library scores by other sets than the ones that it reports" {
  model = Model.load(regions.replace("2147483650 2", "2147483650 0"))
  reported = model.forest
  Library.forest.answer_next(:ok(reported))
  expect Model.load(regions) fails WrongScores {}
}

test "a model isn't loaded if the library takes zero as a number where it reports it as missing" {
  model = Model.load(sparse)
  reported = model.forest
  Library.forest.answer_next(:ok(reported))
  (before, after) =
    each(("decision_type=4", "decision_type=8"), ("decision_type=6", "decision_type=10"))
  expect Model.load(sparse.replace(before, after)) fails WrongScores {}
}

test "a wrong default direction is noticed in a model that has many unused features" {
  tree = trainer.stump("1.5", 8, 1.0, 2.0)
  file = trainer.Model { constraints: List.filled(50, 0), trees: [tree] }.file()
  model = Model.load(file.replace("decision_type=8", "decision_type=10"))
  reported = model.forest
  Library.forest.answer_next(:ok(reported))
  expect Model.load(file) fails WrongScores {}
}

test "a batch is tried again after a wrong answer, and given up on in the end" {
  sim.allow_panics(2 * max_attempts)
  model = Model.load(credit)
  rows: List<List<F64?>> = [[30000.0, 0.0, 22.0]]
  wrong: List<F64> = each([], [1.0, 2.0], [F64.nan()])

  for _ in 1..max_attempts { Library.predict.answer_next(:ok(wrong)) }
  expect model.score(rows) == [567.5]

  for _ in 0..max_attempts { Library.predict.answer_next(:ok(wrong)) }
  expect model.score(rows) fails LibraryDown {}
  expect model.score(rows) == [567.5]
}

test "a model with no trees is loaded, and scores 0" {
  model = Model.load(sketches.model_file([1, 0, 0], []))
  expect model.score([[1.0, none, 3.0]]) == [0.0]
}

// Whether a move is one of those meant by words such as "above 1", "to 1 or below" or "from zero".
fn is_meant_by(words: Str, from: F64, to: F64) -> Bool {
  match words.words().list() {
    ["above", limit] => from <= trainer.number(limit) < to
    ["to", "zero"] => sketches.is_zero(to)
    ["from", "zero"] => sketches.is_zero(from)
    ["to", limit, "or", "below"] => to <= trainer.number(limit) < from
    else => panic("unknown words: {words}")
  }
}

fn between(text: Str, start: Str, end: Str) -> Str {
  (_, some(rest)) = text.cut_text(start) else panic("there's no {start} in {text}")
  rest.cut_text(end).0
}

// Whether some row falls as a refusal says that it can, when it's changed as the refusal says.
fn can_reproduce(reason: Str, tree: sketches.Sketch) -> Bool {
  feature = between(reason, "feature ", " ").to_int() else panic("no feature is named")
  is_raised = between(reason, "): ", " ") == "raising"
  before = trainer.number(between(reason, "output from ", " "))
  after = trainer.number(reason.cut_last(' ').1 else "")
  words = between(reason, " it ", " can ")
  sketches.all_rows([], sketches.fine_levels).any(row => {
    from = row[feature] else return false
    tree.value(row) == before and sketches.fine_levels.any(to => {
      var moved = copy row
      moved[feature] = to
      (to > from) == is_raised and tree.value(moved) == after and is_meant_by(words, from, to)
    })
  })
}

test "a reader who does what a refusal says can see the fall that it gives" (seed: u32) {
  var rng = random.new(seed)
  has_zero_splits = each(false, true)
  for _ in 0..20 {
    var tree = sketches.random_tree(edit rng, 3)
    if has_zero_splits { tree = tree.with_zero_splits(edit rng) }
    constraints = List.filled_by(sketches.width, _ => rng.below(3) - 1)
    _ = Model.load(sketches.model_file(constraints, [tree])) catch Refusal(refusal) {
      expect can_reproduce(refusal.reason, tree)
      continue
    }
  }
}

// A trainer's file whose last feature is categorical, and has labels that could be taken for codes.
fn labeled_file(constraints: [Int]) -> Text {
  trainer.Model {
    constraints: constraints + [0],
    trees: [],
    categorical: [constraints.size],
  }.file().replace("pandas_categorical:null", "pandas_categorical:[[1, 0]]")
}

// Returns what the last feature's cells have to be, or else why the file is refused.
fn outcome_of(file: Str) -> Text {
  model = Model.load(file) catch Refusal(refusal) { return refusal.reason }
  "by {model.columns[model.columns.size - 1].noun()}"
}

test "wherever a file with labels is cut, it's only served by code if the cut can't be seen" {
  signs = [-1, 0, 1]
  line_end = each("\n", "\r\n")
  file = labeled_file([each(signs), each(signs)]).replace("\n", line_end)
  for size in 0..=file.size {
    kept = file.first_bytes(size)
    last_line = kept.split_text(line_end).filter(line => not line.is_empty()).last() else ""
    outcome = outcome_of(kept)
    if last_line is "end of trees" | "end of parameters" {
      expect outcome == "by code"
    } else if kept.contains("[[1, 0]]") {
      expect outcome == "by label"
    } else if kept.contains("end of trees{line_end}") and not kept.contains("pandas_categorical:") {
      expect outcome == "the file is cut short after its trees"
    } else {
      expect not outcome.starts_with("by ")
    }
  }
}
