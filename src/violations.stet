// A fall that breaks a constraint: what makes one real, and how a refusal words it.
import ./forest { Feature, Forest, Split, Tree, is_zero, value_from }

// How a change of a feature's value takes a row to the other side of a split.
pub type Move = across_threshold | to_zero | from_zero

// Whether changing a value from `from` to `to` is this kind of move at a split.
pub spec fn Move.describes(self, split: Split, from: F64, to: F64) -> Bool {
  split.test is :at_most(threshold, _, zero_is_missing) and match self {
    :across_threshold => (from <= threshold) != (to <= threshold)
    :to_zero => zero_is_missing and not is_zero(from) and is_zero(to)
    :from_zero => zero_is_missing and is_zero(from) and not is_zero(to)
  }
}

// Moving `feature` across a split in its declared direction can take a tree from `before` down to
// `after`.
pub data Violation { tree: Size, split: Size, feature: Size, move: Move, before: F64, after: F64 }

// Whether two rows go down together from the node `at` to the split `fork`, and diverge there.
spec fn diverge_at(tree: Tree, at: Int, row: [F64], other: [F64], fork: Int) -> Bool {
  decreases tree.nodes.size - at

  nodes = tree.nodes
  if not (0 <= at < nodes.size) { return false }
  :split(split) = nodes[at] else return false
  if split.feature >= row.size or split.feature >= other.size { return false }
  left = forest.goes_left(tree, split, row[split.feature])
  if left != forest.goes_left(tree, split, other[split.feature]) { return at == fork }
  next = if left { split.left } else { split.right }
  at < next < nodes.size and diverge_at(tree, next, row, other, fork)
}

// Whether two rows show, from the node `at` down, the very fall that the violation describes.
pub spec fn Violation.is_shown_by(
  self,
  features: [Feature],
  tree: Tree,
  at: Int,
  row: [F64],
  better: [F64],
) -> Bool {
  forest.is_better_row(features, row, better, @feature)
    and diverge_at(tree, at, row, better, @split)
    and tree.nodes.get(@split) is some(:split(split))
    and @move.describes(split, row[@feature], better[@feature])
    and identical(value_from(tree, at, row), @before)
    and identical(value_from(tree, at, better), @after)
    and @after < @before
}

// Whether the named split is on the named feature, and some rows do fall by crossing it.
pub spec fn Violation.is_real(self, model: Forest) -> Bool {
  @tree < model.trees.size
    and splits_on(model.trees[@tree], @split, @feature)
    and any row: List<F64>, better: List<F64> {
      @is_shown_by(model.features, model.trees[@tree], 0, row, better)
    }
}

pub spec fn splits_on(tree: Tree, at: Size, feature: Size) -> Bool {
  at < tree.nodes.size and tree.nodes[at] is :split(split) and split.feature == feature
}

pub spec fn Violation.is_at(self, tree: Size, split: Size, feature: Size, move: Move) -> Bool {
  @tree == tree and @split == split and @feature == feature and @move == move and @after < @before
}

pub fn Violation.explain(self, model: Forest) -> Text {
  Violation { tree, split, feature, move, before, after } = self
  :split(node) = model.trees[tree].nodes[split] else panic("a violation is at a split")
  :at_most(threshold, _, _) = node.test else panic("a violation is at a numeric split")
  is_raised = model.features[feature].constraint == :increasing
  verb = if is_raised { "raising" } else { "lowering" }
  change = match move {
    :across_threshold => if is_raised { "above {threshold}" } else { "to {threshold} or below" }
    :to_zero => "to zero"
    :from_zero => "from zero"
  }

  "tree {tree}, split {split}, {model.title_of(feature)}: "
    + "{verb} it {change} can lower the tree's output from {before} to {after}"
}
