// Small random models for tests. They're scored here from the spec's words, with none of the
// program's code.
import random

pub const width = 3

// There are few thresholds, so that splits often repeat or contradict the ones above them.
const thresholds = [-1.0, 0.0, 1.0]

// A value on each threshold and one above them all, so that rows of these reach every leaf that any
// row does.
pub const levels = [-1.0, 0.0, 1.0, 1.5]

// These lie at the ends of the trainer's range of zeros, just outside it, and inside.
const near_zero = [
  -1.0000000180025096e-35, -1.0000000180025095e-35, 0.0, 1.0000000180025095e-35,
  1.0000000180025096e-35,
]

// The levels for trees that have been through `with_zero_splits`.
pub const fine_levels: List<F64> = [-1.0] + near_zero + [1.0, 1.5]

// Sets are drawn from these, which lie at the ends of words. No set has the last one.
const codes = [0, 31, 32, 95, 96]

// A test that has a set is categorical, and its threshold isn't used.
pub data Test {
  feature: Size,
  threshold: F64 = 0.0,
  missing_goes_left: Bool = false,
  zero_is_missing: Bool = false,
  set: List<Int>? = none,
}

pub type Sketch = leaf(F64) | fork(Test, Sketch, Sketch)

pub fn is_zero(cell: F64) -> Bool { cell.abs() <= 1.0000000180025095e-35 }

pub fn Test.sends_left(self, row: [F64?]) -> Bool {
  if @set is some(set) { return set.any(code => row[@feature] == F64(code)) }
  cell = row[@feature] else return @missing_goes_left
  if @zero_is_missing and is_zero(cell) { @missing_goes_left } else { cell <= @threshold }
}

pub fn Sketch.value(self, row: [F64?]) -> F64 {
  match self {
    :leaf(value) => value
    :fork(test, left, right) => if test.sends_left(row) {
      left.value(row)
    } else {
      right.value(row)
    }
  }
}

pub fn score(trees: [Sketch], row: [F64?]) -> F64 {
  var total = 0.0
  for tree in trees { total += tree.value(row) }
  total
}

// Leaves are tenths, whose sums depend on the order that they're added in.
pub fn random_tree(edit rng: random.Rng, depth: Int, categorical: [Int] = []) -> Sketch {
  if depth == 0 or rng.below(5) == 0 { return :leaf(F64(rng.below(4) - 1) / 10.0) }
  var test = Test {
    feature: rng.below(width),
    threshold: thresholds[rng.below(thresholds.size)],
    missing_goes_left: rng.below(2) == 0,
  }

  if categorical.has(test.feature) {
    test.set = codes[..codes.size - 1].filter(_ => rng.chance(0.5))
  }

  left = random_tree(edit rng, depth - 1, categorical)
  :fork(test, left, random_tree(edit rng, depth - 1, categorical))
}

// Gives about half of a tree's splits the type that takes zero as missing. A threshold of 0 may
// become one that's near it.
pub fn Sketch.with_zero_splits(self, edit rng: random.Rng) -> Sketch {
  :fork(test, left, right) = self else return self
  var changed = Test { ..test, zero_is_missing: rng.chance(0.5) }
  if test.threshold == 0.0 { changed.threshold = near_zero[rng.below(near_zero.size)] }
  new_left = left.with_zero_splits(edit rng)
  :fork(changed, new_left, right.with_zero_splits(edit rng))
}

// Every row whose features are each missing, or at one of the levels or codes.
pub fn all_rows(categorical: [Int] = [], numbers: [F64] = levels) -> List<List<F64?>> {
  var rows = List<List<F64?>>()
  for a in all_cells(categorical.has(0), numbers) {
    for b in all_cells(categorical.has(1), numbers) {
      for c in all_cells(categorical.has(2), numbers) { rows.push([a, b, c]) }
    }
  }

  rows
}

fn all_cells(is_categorical: Bool, numbers: [F64]) -> List<F64?> {
  var cells: List<F64?> = [none]
  for value in if is_categorical {
    codes.map(code => F64(code))
  } else {
    numbers.map(number => number)
  } {
    cells.push(value)
  }

  cells
}

data SplitColumns { test: Test, left: Int = 0, right: Int = 0 }

// Adds a subtree's nodes, and returns the number by which its parent refers to it.
fn flatten(tree: Sketch, edit splits: List<SplitColumns>, edit leaves: List<F64>) -> Int {
  match tree {
    :leaf(value) => {
      leaves.push(value)
      -leaves.size
    }
    :fork(test, left, right) => {
      at = splits.size
      splits.push(SplitColumns { test })
      left_number = flatten(left, edit splits, edit leaves)
      right_number = flatten(right, edit splits, edit leaves)
      splits[at] = SplitColumns { test, left: left_number, right: right_number }
      at
    }
  }
}

// Writes a LightGBM model of the features a, b and c, with constraints such as [1, -1, 0].
pub fn model_file(constraints: [Int], trees: [Sketch]) -> Text {
  var file = "tree\nversion=v4\nnum_class=1\nnum_tree_per_iteration=1\nmax_feature_idx=2\n"
  file.add("feature_names=a b c\n")
  add_field(edit file, "monotone_constraints", constraints.map(sign => "{sign}"))
  for number, tree in trees {
    var splits = List<SplitColumns>(), leaves = List<F64>()
    _ = flatten(tree, edit splits, edit leaves)
    decision_types = splits.map(split => decision_type(split.test))
    file.add("\nTree={number}\nnum_leaves={leaves.size}\n")
    add_field(edit file, "split_feature", splits.map(split => "{split.test.feature}"))
    add_tests(edit file, splits.map(split => split.test))
    add_field(edit file, "decision_type", decision_types.map(code => "{code}"))
    add_field(edit file, "left_child", splits.map(split => "{split.left}"))
    add_field(edit file, "right_child", splits.map(split => "{split.right}"))
    add_field(edit file, "leaf_value", leaves.map(value => "{value}"))
  }

  file + "\nend of trees\n"
}

fn decision_type(test: Test) -> Int {
  (if test.zero_is_missing { 4 } else { 8 })
    + (if test.missing_goes_left { 2 } else { 0 })
    + if test.set is none { 0 } else { 1 }
}

// Writes a tree's thresholds and sets.
fn add_tests(edit file: Text, tests: [Test]) {
  var column = List<Text>(), boundaries: List<Int> = [0], words = List<Int>()
  for test in tests {
    if test.set is some(set) {
      column.push("{boundaries.size - 1}")
      start = words.size
      for code in set {
        words.grow_to(start + code / 32 + 1, 0)
        words[start + code / 32] += 1 << (code % 32)
      }

      boundaries.push(words.size)
    } else {
      column.push("{test.threshold}")
    }
  }

  add_field(edit file, "threshold", column)
  if boundaries.size == 1 { return }
  file.add("num_cat={boundaries.size - 1}\n")
  add_field(edit file, "cat_boundaries", boundaries.map(boundary => "{boundary}"))
  add_field(edit file, "cat_threshold", words.map(word => "{word}"))
}

fn add_field(edit file: Text, name: Str, values: [Text]) { file.add("{name}={values.join(" ")}\n") }
