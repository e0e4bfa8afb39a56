// Small random models for tests. They're scored here from the spec's words, with none of the
// program's code.
import random

pub const width = 3

// There are few thresholds, so that splits often repeat or contradict the ones above them.
const thresholds = [-1.0, 0.0, 1.0]

// A value on each threshold and one above them all, so that rows of these reach every leaf that any
// row does.
pub const levels = [-1.0, 0.0, 1.0, 1.5]

pub data Test { feature: Size, threshold: F64, missing_goes_left: Bool = false }
pub type Sketch = leaf(F64) | fork(Test, Sketch, Sketch)

pub fn Test.sends_left(self, row: [F64?]) -> Bool {
  if row[@feature] is some(cell) { cell <= @threshold } else { @missing_goes_left }
}

pub fn Sketch.value(self, row: [F64?]) -> F64 {
  match self {
    :leaf(value) => value
    :fork(test, left, right) => if test.sends_left(row) {
      left.value(row)
    } else {
      right.value(row)
    }
  }
}

pub fn score(trees: [Sketch], row: [F64?]) -> F64 {
  var total = 0.0
  for tree in trees { total += tree.value(row) }
  total
}

// Leaves are tenths, whose sums depend on the order that they're added in.
pub fn random_tree(edit rng: random.Rng, depth: Int) -> Sketch {
  if depth == 0 or rng.below(5) == 0 { return :leaf(F64(rng.below(4) - 1) / 10.0) }
  test = Test {
    feature: rng.below(width),
    threshold: thresholds[rng.below(thresholds.size)],
    missing_goes_left: rng.below(2) == 0,
  }

  left = random_tree(edit rng, depth - 1)
  :fork(test, left, random_tree(edit rng, depth - 1))
}

// Every row whose features are each missing or at one of the levels.
pub fn all_rows() -> List<List<F64?>> {
  var cells: List<F64?> = [none], rows = List<List<F64?>>()
  for level in levels { cells.push(level) }
  for a in cells {
    for b in cells {
      for c in cells { rows.push([a, b, c]) }
    }
  }

  rows
}

data SplitColumns { test: Test, left: Int = 0, right: Int = 0 }

// Adds a subtree's nodes, and returns the number by which its parent refers to it.
fn flatten(tree: Sketch, edit splits: List<SplitColumns>, edit leaves: List<F64>) -> Int {
  match tree {
    :leaf(value) => {
      leaves.push(value)
      -leaves.size
    }
    :fork(test, left, right) => {
      at = splits.size
      splits.push(SplitColumns { test })
      left_number = flatten(left, edit splits, edit leaves)
      right_number = flatten(right, edit splits, edit leaves)
      splits[at] = SplitColumns { test, left: left_number, right: right_number }
      at
    }
  }
}

// Writes a LightGBM model of the features a, b and c, with constraints such as [1, -1, 0].
pub fn model_file(constraints: [Int], trees: [Sketch]) -> Text {
  var file = "tree\nversion=v4\nnum_class=1\nnum_tree_per_iteration=1\nmax_feature_idx=2\n"
  file.add("feature_names=a b c\n")
  add_field(edit file, "monotone_constraints", constraints.map(sign => "{sign}"))
  for number, tree in trees {
    var splits = List<SplitColumns>(), leaves = List<F64>()
    _ = flatten(tree, edit splits, edit leaves)
    decision_types = splits.map(split => if split.test.missing_goes_left { 10 } else { 8 })
    file.add("\nTree={number}\nnum_leaves={leaves.size}\n")
    add_field(edit file, "split_feature", splits.map(split => "{split.test.feature}"))
    add_field(edit file, "threshold", splits.map(split => "{split.test.threshold}"))
    add_field(edit file, "decision_type", decision_types.map(code => "{code}"))
    add_field(edit file, "left_child", splits.map(split => "{split.left}"))
    add_field(edit file, "right_child", splits.map(split => "{split.right}"))
    add_field(edit file, "leaf_value", leaves.map(value => "{value}"))
  }

  file + "\nend of trees\n"
}

fn add_field(edit file: Text, name: Str, values: [Text]) { file.add("{name}={values.join(" ")}\n") }
