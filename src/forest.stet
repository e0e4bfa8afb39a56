// An ensemble's features and trees, as plain data.
import ./sets

pub type Constraint = increasing | decreasing | free
pub data Feature { name: Text, constraint: Constraint, is_categorical: Bool = false }

// Says which values a split sends left: those up to a threshold, or the codes in one of its tree's
// sets. If `zero_is_missing`, zero goes the way that a missing value does, whatever the threshold.
pub type Test =
  | at_most(threshold: F64, missing_goes_left: Bool, zero_is_missing: Bool)
  | in_set(Size)

// The trainer counts a value as zero if it's no further from 0 than this.
pub const zero_limit = 1.0000000180025095e-35

pub fn is_zero(cell: F64) -> Bool { -zero_limit <= cell <= zero_limit }

// `left` and `right` are nodes of the same tree.
pub data Split { feature: Size, test: Test, left: Size, right: Size }
pub type Node = split(Split) | leaf(F64)

// The root comes first, and a split's position is its number in the model's file.
pub data Tree { nodes: List<Node>, sets: List<List<u32>> = [] }

// `label_lines` has what follows `pandas_categorical:` on each such line of the file.
pub data Forest { features: List<Feature>, trees: List<Tree>, label_lines: List<Text> = [] }

// Whether a tree can be walked for rows of `width` features. Its splits refer to those features, to
// its own sets and to later nodes, and its leaves are finite.
pub fn is_well_formed(tree: Tree, width: Size) -> Bool {
  nodes = tree.nodes
  nodes.size > 0 and every at in 0..nodes.size {
    match nodes[at] {
      :leaf(value) => value.is_finite()
      :split(split) => split.feature < width
        and tree.can_apply(split.test)
        and at < split.left < nodes.size
        and at < split.right < nodes.size
    }
  }
}

pub fn Tree.can_apply(self, test: Test) -> Bool {
  match test {
    :at_most(threshold, _, _) => not threshold.is_nan()
    :in_set(set) => set < @sets.size
  }
}

pub fn Forest.is_well_formed(self) -> Bool {
  @trees.all(tree => is_well_formed(tree, @features.size) and @declares_sets_of(tree))
}

// Whether each feature that a tree splits by a set is marked as categorical.
fn Forest.declares_sets_of(self, tree: Tree) -> Bool {
  tree.nodes.all(node => {
    :split(Split { feature, test: :in_set(_), .. }) = node else return true
    @features.get(feature) is some(declared) and declared.is_categorical
  })
}

pub fn Forest.is_numeric(self) -> Bool { not @features.any(feature => feature.is_categorical) }

// Whether no categorical feature has a constraint or a numeric split.
pub spec fn Forest.keeps_categories_unordered(self) -> Bool {
  (every feature in @features {
    if feature.is_categorical { feature.constraint == :free }
  }) and every tree in @trees { splits_suit(@features, tree) }
}

// Whether a tree splits its categorical features by sets, and the others by thresholds.
pub spec fn splits_suit(features: [Feature], tree: Tree) -> Bool {
  every node in tree.nodes {
    if node is :split(split) {
      split.feature < features.size
        and features[split.feature].is_categorical == (split.test is :in_set(_))
    }
  }
}

// How a message names a feature.
pub fn Forest.title_of(self, feature: Size) -> Text {
  "feature {feature} ({@features[feature].name})"
}

// A row has a finite number for each feature, or NaN where it's missing.
pub spec fn is_row(row: [F64], width: Int) -> Bool {
  row.size == width and every cell in row { cell.is_finite() or cell.is_nan() }
}

pub spec fn goes_left(tree: Tree, split: Split, cell: F64) -> Bool {
  match split.test {
    :at_most(threshold, missing_goes_left, zero_is_missing) => {
      is_missing = cell.is_nan() or (zero_is_missing and is_zero(cell))
      if is_missing { missing_goes_left } else { cell <= threshold }
    }
    :in_set(set) => set < tree.sets.size and sets.has_cell(tree.sets[set], cell)
  }
}

// The value of the leaf that a row reaches from the node `at`. It's only 0 for lack of a leaf if
// the tree isn't well formed, or the row is too short.
pub spec fn value_from(tree: Tree, at: Int, row: [F64]) -> F64 {
  decreases tree.nodes.size - at

  nodes = tree.nodes
  if not (0 <= at < nodes.size) { return 0.0 }
  match nodes[at] {
    :leaf(value) => value
    :split(split) => {
      if split.feature >= row.size { return 0.0 }
      next = if goes_left(tree, split, row[split.feature]) { split.left } else { split.right }
      if at < next < nodes.size { value_from(tree, next, row) } else { 0.0 }
    }
  }
}

pub spec fn differs_only_in(row: [F64], other: [F64], feature: Int) -> Bool {
  row.size == other.size
    and every at in 0..row.size { at == feature or identical(row[at], other[at]) }
}

// Whether `better` is `row` with one feature changed in its declared direction.
pub spec fn improves(features: [Feature], row: [F64], better: [F64], feature: Int) -> Bool {
  0 <= feature < features.size
    and row.size == features.size
    and differs_only_in(row, better, feature)
    and match features[feature].constraint {
      :increasing => row[feature] <= better[feature]
      :decreasing => row[feature] >= better[feature]
      :free => false
    }
}

pub spec fn is_better_row(features: [Feature], row: [F64], better: [F64], feature: Int) -> Bool {
  is_row(row, features.size)
    and is_row(better, features.size)
    and improves(features, row, better, feature)
}

// A row's leaves, added up in floating point in the order that the library adds them.
pub spec fn score(trees: [Tree], row: [F64]) -> F64 {
  last = trees.last() else return 0.0
  score(trees[..trees.size - 1], row) + value_from(last, 0, row)
}

// No row scores less for having a better value of a declared feature.
pub spec fn is_monotone(model: Forest) -> Bool {
  every row: List<F64>, better: List<F64>, feature: Int {
    if is_better_row(model.features, row, better, feature) {
      score(model.trees, row) <= score(model.trees, better)
    }
  }
}

pub spec fn tree_is_monotone(features: [Feature], tree: Tree) -> Bool {
  every row: List<F64>, better: List<F64>, feature: Int {
    if is_better_row(features, row, better, feature) {
      value_from(tree, 0, row) <= value_from(tree, 0, better)
    }
  }
}

// Monotone trees have a monotone sum, however it rounds.
pub proof fn sum_is_monotone(model: Forest) {
  require model.is_well_formed()
  require every tree in model.trees { tree_is_monotone(model.features, tree) }

  claim is_monotone(model)

  prove every row: List<F64>, better: List<F64>, feature: Int {
    if is_better_row(model.features, row, better, feature) {
      score(model.trees, row) <= score(model.trees, better)
    }
  } by {
    if is_better_row(model.features, row, better, feature) {
      sum_keeps_order(model.trees, model.features.size, row, better)
    }
  }
}

proof fn sum_keeps_order(trees: [Tree], width: Size, row: [F64], better: [F64]) {
  require every tree in trees {
    is_well_formed(tree, width) and value_from(tree, 0, row) <= value_from(tree, 0, better)
  }

  claim score(trees, row) <= score(trees, better)

  if trees.last() is some(last) {
    earlier = trees[..trees.size - 1]
    sum_keeps_order(earlier, width, row, better)

    // Both leaves are finite, so neither sum can become NaN.
    value_is_finite(last, width, 0, row)
    value_is_finite(last, width, 0, better)
    rounding_keeps_order(
      score(earlier, row),
      score(earlier, better),
      value_from(last, 0, row),
      value_from(last, 0, better),
    )
  }
}

proof fn value_is_finite(tree: Tree, width: Size, at: Size, row: [F64]) {
  require is_well_formed(tree, width), at < tree.nodes.size
  decreases tree.nodes.size - at

  claim value_from(tree, at, row).is_finite()

  if tree.nodes[at] is :split(split) {
    value_is_finite(tree, width, split.left, row)
    value_is_finite(tree, width, split.right, row)
  }
}

proof fn rounding_keeps_order(total: F64, higher_total: F64, value: F64, higher_value: F64) {
  require total <= higher_total, value <= higher_value, value.is_finite(), higher_value.is_finite()

  claim total + value <= higher_total + higher_value

  // Raise one side of the sum.
  prove total + value <= higher_total + value by bits

  // Then raise the other.
  prove higher_total + value <= higher_total + higher_value by bits
}
