// Random models in the shape that LightGBM's trainer writes them. They're grown, written and scored
// here in LightGBM's own terms, with none of the program's code.
import random

// These are spelled as the trainer does. It puts the two tiny ones on either side of 0, and uses a
// huge one to set missing values apart.
const thresholds: List<Text> = [
  "-1234.5000000000002",
  "-1.0000000180025095e-35",
  "1.0000000180025095e-35",
  "0.10000000000000002",
  "0.10000000000000003",
  "1.5000000000000002",
  "16777217.000000004",
  "1.0000000000000001e+300",
  "inf",
]

// A child is a split's number, or -1 for leaf 0, -2 for leaf 1 and so on.
pub data Split { feature: Size, threshold: Text, decision_type: u8, left: Int, right: Int }
pub data Tree { splits: List<Split>, leaves: List<F64> }

// The features in `categorical` are categorical by their entries in `feature_infos` alone.
pub data Model { constraints: List<Int>, trees: List<Tree>, categorical: List<Int> = [] }

// A tree of one split, on feature 0.
pub fn stump(threshold: Str, decision_type: u8, left: F64, right: F64) -> Tree {
  split = Split { feature: 0, threshold, decision_type, left: -1, right: -2 }
  Tree { splits: [split], leaves: [left, right] }
}

pub fn number(text: Str) -> F64 {
  if text == "inf" { F64.infinity() } else { text.to_float() else panic("that isn't a number") }
}

pub fn Split.takes_zero_as_missing(self) -> Bool { @decision_type >> 2 == 1 }

pub fn Split.sends_left(self, cell: F64?) -> Bool {
  is_zero = (cell else 0.0).abs() <= 1.0000000180025095e-35
  if is_zero and @takes_zero_as_missing() { return @decision_type & 2 != 0 }
  was_trained_with_missing = @decision_type >> 2 == 2
  if cell is none and was_trained_with_missing { return @decision_type & 2 != 0 }
  (cell else 0.0) <= number(@threshold)
}

fn Tree.value(self, row: [F64?]) -> F64 {
  var node = if @splits.is_empty() { -1 } else { 0 }
  while node >= 0 {
    split = @splits[node]
    node = if split.sends_left(row[split.feature]) { split.left } else { split.right }
  }

  @leaves[-1 - node]
}

pub fn Model.score(self, row: [F64?]) -> F64 {
  var total = 0.0
  for tree in @trees { total += tree.value(row) }
  total
}

// A model of up to 12 features, which keeps its constraints. So only its free features may take
// zero as missing.
pub fn random_model(edit rng: random.Rng, zero_as_missing: Bool = false) -> Model {
  constraints = List.filled_by(1 + rng.below(12), _ => rng.below(3) - 1)
  trees = List.filled_by(
    1 + rng.below(6),
    _ => grow(edit rng, constraints, 1 + rng.below(31), zero_as_missing),
  )
  Model { constraints, trees }
}

// Splits one leaf after another, in any order, and numbers the splits as they're made. The left
// half of a leaf keeps its number, and the right half gets the next one.
fn grow(edit rng: random.Rng, constraints: [Int], leaf_count: Int, zero_as_missing: Bool) -> Tree {
  var splits = List<Split>(), limits: List<(F64, F64)> = [(-1.0, 1.0)]
  for made in 0..leaf_count - 1 {
    leaf = rng.below(limits.size)
    for edit parent in splits {
      if parent.left == -1 - leaf { parent.left = made }
      if parent.right == -1 - leaf { parent.right = made }
    }

    feature = rng.below(constraints.size)
    type_count = if zero_as_missing and constraints[feature] == 0 { 6 } else { 4 }
    splits.push(Split {
      feature,
      threshold: thresholds[rng.below(thresholds.size)],
      decision_type: u8([0, 2, 8, 10, 4, 6][rng.below(type_count)]),
      left: -1 - leaf,
      right: -1 - limits.size,
    })

    // The trainer keeps a constraint by giving each side of such a split its own half of the
    // values.
    (low, high) = limits[leaf]
    middle = (low + high) / 2.0
    (left, right) = match constraints[feature] {
      1 => ((low, middle), (middle, high))
      -1 => ((middle, high), (low, middle))
      else => ((low, high), (low, high))
    }

    limits[leaf] = left
    limits.push(right)
  }

  Tree { splits, leaves: limits.map(((low, high)) => low + (high - low) * rng.float()) }
}

// Each cell is missing, 0, extreme, on a threshold or as near to one as a float can be.
pub fn Model.random_rows(self, edit rng: random.Rng, count: Size) -> List<List<F64?>> {
  var cells: List<F64?> = [none, none, none, none, 0.0, -0.0, F64.max_value(), -F64.max_value()]
  for threshold in thresholds.map(text => number(text)).filter(value => value.is_finite()) {
    cells.push(threshold)
    cells.push(threshold.nextafter(F64.infinity()))
    cells.push(threshold.nextafter(-F64.infinity()))
  }

  List.filled_by(count, _ => @constraints.map(_ => cells[rng.below(cells.size)]))
}

fn field(name: Str, values: [Text]) -> Text { "{name}={values.join(" ")}\n" }

fn Tree.section(self, position: Int) -> Text {
  "Tree={position}\nnum_leaves={@leaves.size}\nnum_cat=0\n"
    + field("split_feature", @splits.map(split => "{split.feature}"))
    + field("split_gain", @splits.map(_ => "1.5e+06"))
    + field("threshold", @splits.map(split => split.threshold))
    + field("decision_type", @splits.map(split => "{split.decision_type}"))
    + field("left_child", @splits.map(split => "{split.left}"))
    + field("right_child", @splits.map(split => "{split.right}"))
    + field("leaf_value", @leaves.map(value => "{value}"))
    + field("leaf_weight", if @splits.is_empty() { [] } else { @leaves.map(_ => "4.75") })
    + field("leaf_count", @leaves.map(_ => "20"))
    + field("internal_value", @splits.map(_ => "-0.0312"))
    + field("internal_weight", @splits.map(_ => "9.5"))
    + field("internal_count", @splits.map(_ => "40"))
    + "is_linear=0\nshrinkage=0.1\n\n\n"
}

// The trainer lists a categorical feature's codes, and gives any other's lowest and highest values.
fn Model.feature_info(self, feature: Int) -> Text {
  if @categorical.has(feature) { "0:1" } else { "[-2000:1.0000000000000001e+300]" }
}

pub fn Model.file(self) -> Text {
  signs = @constraints.map(sign => "{sign}")
  sections = List.filled_by(@trees.size, position => @trees[position].section(position))
  "tree\nversion=v4\nnum_class=1\nnum_tree_per_iteration=1\nlabel_index=0\n"
    + "max_feature_idx={signs.size - 1}\nobjective=binary sigmoid:1\n"
    + field("feature_names", List.filled_by(signs.size, position => "Column_{position}"))
    + field("monotone_constraints", signs)
    + field("feature_infos", List.filled_by(signs.size, feature => @feature_info(feature)))
    + field("tree_sizes", sections.map(section => "{section.size}"))
    + "\n{sections.join("")}end of trees\n\nfeature_importances:\nColumn_0=7\n\n"
    + "parameters:\n[boosting: gbdt]\n[monotone_constraints: {signs.join(",")}]\n"
    + "[monotone_constraints_method: basic]\n[monotone_penalty: 0]\n[zero_as_missing: 0]\n\n"
    + "end of parameters\n\npandas_categorical:null\n"
}
