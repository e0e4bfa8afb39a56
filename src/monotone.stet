// Checks that each tree of a forest is monotone in the declared features.
//
// A tree breaks a constraint if two rows differ only in that feature, and the better row reaches
// the lower leaf. Those rows part at a split on the feature. So at each such split, the check
// compares the leaves on one side with those on the other that the same row could move to.
// Comparing every leaf with every other would refuse trees that are monotone.
import ./forest {
  Feature, Forest, Node, Split, differs_only_in, improves, is_well_formed, value_from,
}

// Moving `feature` across a split in its declared direction can take a tree from `before` down to
// `after`.
pub data Violation { tree: Size, split: Size, feature: Size, before: F64, after: F64 }

// Whether two rows go down together from the node `at` to the split `fork`, and part there.
spec fn diverge_at(nodes: [Node], at: Int, row: [F64], other: [F64], fork: Int) -> Bool {
  decreases nodes.size - at

  if not (0 <= at < nodes.size) { return false }
  :split(split) = nodes[at] else return false
  if split.feature >= row.size or split.feature >= other.size { return false }
  left = forest.goes_left(split, row[split.feature])
  if left != forest.goes_left(split, other[split.feature]) { return at == fork }
  next = if left { split.left } else { split.right }
  at < next < nodes.size and diverge_at(nodes, next, row, other, fork)
}

// Whether two rows show, from the node `at` down, the very fall that the violation describes.
spec fn Violation.is_shown_by(
  self,
  features: [Feature],
  nodes: [Node],
  at: Int,
  row: [F64],
  better: [F64],
) -> Bool {
  forest.is_better_row(features, row, better, @feature)
    and diverge_at(nodes, at, row, better, @split)
    and identical(value_from(nodes, at, row), @before)
    and identical(value_from(nodes, at, better), @after)
    and @after < @before
}

// Whether the named split is on the named feature, and some rows do fall by crossing it.
pub spec fn Violation.is_real(self, model: Forest) -> Bool {
  @tree < model.trees.size
    and splits_on(model.trees[@tree].nodes, @split, @feature)
    and any row: List<F64>, better: List<F64> {
      @is_shown_by(model.features, model.trees[@tree].nodes, 0, row, better)
    }
}

spec fn splits_on(nodes: [Node], at: Size, feature: Size) -> Bool {
  at < nodes.size and nodes[at] is :split(split) and split.feature == feature
}

// Fails with the first Violation, if there is one.
pub fn verify(model: Forest) {
  require model.is_well_formed()

  claim if succeeds { forest.is_monotone(model) }

  // No model of monotone trees is refused, and a refusal names a real fall.
  claim succeeds
    == every tree in model.trees { forest.tree_is_monotone(model.features, tree.nodes) }
  claim if fails Violation(found) { found.is_real(model) }
  claim terminates

  var region = List.filled(model.features.size, Range.whole())
  for number, tree in model.trees {
    invariant region.size == model.features.size
    invariant every range in region { identical(range, Range.whole()) }
    invariant every done in model.trees[..number] {
      forest.tree_is_monotone(model.features, done.nodes)
    }

    walk = Walk {
      number,
      features: model.features,
      nodes: tree.nodes,
      bounds: bounds_of(tree.nodes, model.features.size),
    }

    walk.verify_subtree(0, edit region)
  }

  proof forest.sum_is_monotone(model)
}

type Side = left | right

fn child(split: Split, side: Side) -> Size {
  if side == :left { split.left } else { split.right }
}

spec fn is_number_on(side: Side, split: Split, cell: F64) -> Bool {
  if side == :left { cell <= split.threshold } else { cell > split.threshold }
}

// The values that a feature can have on the way to a node. A *region* has a Range for each feature.
type Range { above: F64, up_to: F64, may_be_missing: Bool }

fn Range.whole() -> Range {
  Range { above: -F64.infinity(), up_to: F64.max_value(), may_be_missing: true }
}

fn Range.is_empty(self) -> Bool { not (@above < @up_to or @may_be_missing) }

spec fn Range.has(self, cell: F64) -> Bool {
  if cell.is_nan() { @may_be_missing } else { @above < cell <= @up_to }
}

spec fn is_in(region: [Range], row: [F64]) -> Bool {
  row.size == region.size and every feature in 0..row.size { region[feature].has(row[feature]) }
}

// Whether a region has a row, and only has rows that a caller could send. The check never enters
// any other region, which is why each fall that it finds is real.
spec fn is_inhabited(region: [Range]) -> Bool {
  every range in region { range.is_inhabited() }
}

spec fn Range.is_inhabited(self) -> Bool {
  not @is_empty() and not @above.is_nan() and @up_to <= F64.max_value()
}

spec fn some_row_in(region: [Range]) -> [F64] {
  claim if is_inhabited(region) { is_in(region, result) }

  region.map(range => if range.above < range.up_to { range.up_to } else { F64.nan() })
}

// The values that a split sends to one side.
fn Range.part(self, split: Split, side: Side) -> Range {
  proved require not split.threshold.is_nan()

  claim every cell: F64 {
    result.has(cell) == (@has(cell) and forest.goes_left(split, cell) == (side == :left))
  }

  may_be_missing = @may_be_missing and split.missing_goes_left == (side == :left)
  match side {
    :left => Range { above: @above, up_to: min(@up_to, split.threshold), may_be_missing }
    :right => Range { above: max(@above, split.threshold), up_to: @up_to, may_be_missing }
  }
}

// The lowest and highest leaves below a node, whether or not a row can reach them.
data Bounds { lowest: F64, highest: F64 }

// Whether a node's bounds are its own value, or cover its children's bounds.
spec fn covers(nodes: [Node], bounds: [Bounds], at: Int) -> Bool {
  0 <= at < nodes.size and bounds.size == nodes.size and match nodes[at] {
    :leaf(value) => bounds[at].lowest == value and bounds[at].highest == value
    :split(split) => split.left < nodes.size
      and split.right < nodes.size
      and bounds[at].lowest <= bounds[split.left].lowest
      and bounds[at].lowest <= bounds[split.right].lowest
      and bounds[at].highest >= bounds[split.left].highest
      and bounds[at].highest >= bounds[split.right].highest
  }
}

fn bounds_of(nodes: [Node], width: Size) -> List<Bounds> {
  proved require is_well_formed(nodes, width)

  claim result.size == nodes.size and every at in 0..nodes.size { covers(nodes, result, at) }

  var bounds = List.filled(nodes.size, Bounds { lowest: 0.0, highest: 0.0 })
  for at in reverse 0..nodes.size {
    bounds[at] = match nodes[at] {
      :leaf(value) => Bounds { lowest: value, highest: value }
      :split(split) => Bounds {
        lowest: min(bounds[split.left].lowest, bounds[split.right].lowest),
        highest: max(bounds[split.left].highest, bounds[split.right].highest),
      }
    }
  }

  bounds
}

// One tree that's being checked. Each of its methods narrows the region as it descends, and has put
// it back if it succeeds.
type Walk { number: Size, features: [Feature], nodes: [Node], bounds: List<Bounds> }
  claim is_well_formed(@nodes, @features.size)
  claim @bounds.size == @nodes.size and every at in 0..@nodes.size { covers(@nodes, @bounds, at) }

spec fn Walk.fits(self, at: Size, region: [Range]) -> Bool {
  at < @nodes.size and region.size == @features.size and is_inhabited(region)
}

proof fn stays_in_bounds(walk: Walk, at: Size) {
  require at < walk.nodes.size
  decreases walk.nodes.size - at

  claim every row: List<F64> {
    if row.size == walk.features.size {
      walk.bounds[at].lowest <= value_from(walk.nodes, at, row) <= walk.bounds[at].highest
    }
  }

  if walk.nodes[at] is :split(split) {
    stays_in_bounds(walk, split.left)
    stays_in_bounds(walk, split.right)
  }
}

// A move across a split, which gives `feature` a value in `range` and so takes a row to the node
// `to`.
data Crossing { split: Size, feature: Size, range: Range, to: Size }

spec fn Violation.is_at(self, tree: Size, split: Size, feature: Size) -> Bool {
  @tree == tree and @split == split and @feature == feature and @after < @before
}

// Checks every split from `at` down that a row of the region can reach.
fn Walk.verify_subtree(self, at: Size, edit region: List<Range>) {
  proved require @fits(at, region)
  decreases @nodes.size - at

  claim if succeeds { identical(region, old region) }
  claim if succeeds {
    every row: List<F64>, better: List<F64>, feature: Int {
      if is_in(old region, row)
          and is_in(old region, better)
          and improves(@features, row, better, feature) {
        value_from(@nodes, at, row) <= value_from(@nodes, at, better)
      }
    }
  }

  claim if fails Violation(found) {
    found.tree == @number
      and splits_on(@nodes, found.split, found.feature)
      and any row: List<F64>, better: List<F64> {
        is_in(old region, row)
          and is_in(old region, better)
          and found.is_shown_by(@features, @nodes, at, row, better)
      }
  }

  :split(split) = @nodes[at] else return
  match @features[split.feature].constraint {
    :increasing => @verify_split(at, split, worse: :left, better: :right, edit region)
    :decreasing => @verify_split(at, split, worse: :right, better: :left, edit region)
    :free => {}
  }

  range = region[split.feature]
  region[split.feature] = range.part(split, :left)
  if not region[split.feature].is_empty() { @verify_subtree(split.left, edit region) }
  region[split.feature] = range.part(split, :right)
  if not region[split.feature].is_empty() { @verify_subtree(split.right, edit region) }
  region[split.feature] = range
}

// Checks that no row of the region loses by crossing a split from its worse side to its better one.
fn Walk.verify_split(
  self,
  at: Size,
  split: Split,
  worse: Side,
  better: Side,
  edit region: List<Range>,
) {
  proved require @fits(at, region) and identical(@nodes[at], :split(split))

  claim if succeeds { identical(region, old region) }
  claim if succeeds {
    every row: List<F64>, moved: List<F64> {
      if is_in(old region, row)
          and is_in(old region, moved)
          and differs_only_in(row, moved, split.feature)
          and is_number_on(worse, split, row[split.feature])
          and is_number_on(better, split, moved[split.feature]) {
        value_from(@nodes, child(split, worse), row)
          <= value_from(@nodes, child(split, better), moved)
      }
    }
  }

  claim if fails Violation(found) {
    found.is_at(@number, at, split.feature) and any row: List<F64>, moved: List<F64> {
      is_in(old region, row)
        and is_in(old region, moved)
        and differs_only_in(row, moved, split.feature)
        and is_number_on(worse, split, row[split.feature])
        and is_number_on(better, split, moved[split.feature])
        and identical(value_from(@nodes, child(split, worse), row), found.before)
        and identical(value_from(@nodes, child(split, better), moved), found.after)
    }
  }

  range = region[split.feature]

  // A missing value is neither higher nor lower than another, so it takes no part in a crossing.
  numbers = Range { ..range, may_be_missing: false }
  start = numbers.part(split, worse)
  end = numbers.part(split, better)
  if start.is_empty() or end.is_empty() { return }

  region[split.feature] = start
  crossing = Crossing { split: at, feature: split.feature, range: end, to: child(split, better) }
  @verify_crossing(child(split, worse), crossing, edit region)
  region[split.feature] = range
}

// Follows the region's rows from `at` to each leaf that they reach before the crossing.
fn Walk.verify_crossing(self, at: Size, crossing: Crossing, edit region: List<Range>) {
  proved require @fits(at, region) and crossing.to < @nodes.size and crossing.feature < region.size
  proved require crossing.range.is_inhabited()
  decreases @nodes.size - at

  claim if succeeds { identical(region, old region) }
  claim if succeeds {
    every row: List<F64>, moved: List<F64> {
      if is_in(old region, row)
          and differs_only_in(row, moved, crossing.feature)
          and crossing.range.has(moved[crossing.feature]) {
        value_from(@nodes, at, row) <= value_from(@nodes, crossing.to, moved)
      }
    }
  }

  claim if fails Violation(found) {
    found.is_at(@number, crossing.split, crossing.feature)
      and any row: List<F64>, moved: List<F64> {
        is_in(old region, row)
          and differs_only_in(row, moved, crossing.feature)
          and crossing.range.has(moved[crossing.feature])
          and identical(value_from(@nodes, at, row), found.before)
          and identical(value_from(@nodes, crossing.to, moved), found.after)
      }
  }

  proof stays_in_bounds(self, at)
  proof stays_in_bounds(self, crossing.to)
  if @bounds[at].highest <= @bounds[crossing.to].lowest { return }
  match @nodes[at] {
    :leaf(before) => {
      range = region[crossing.feature]
      region[crossing.feature] = crossing.range

      // Any row after the crossing can be moved back, to one that reaches this leaf.
      spec back = some_row_in(old region)[crossing.feature]
      prove every moved: List<F64> {
        if is_in(region, moved) {
          row = moved.with_item_at(crossing.feature, back)
          is_in(old region, row) and differs_only_in(row, moved, crossing.feature)
        }
      }

      @verify_floor(crossing.to, before, crossing, edit region)
      region[crossing.feature] = range
    }
    :split(split) => {
      range = region[split.feature]
      region[split.feature] = range.part(split, :left)
      if not region[split.feature].is_empty() {
        @verify_crossing(split.left, crossing, edit region)
      }

      region[split.feature] = range.part(split, :right)
      if not region[split.feature].is_empty() {
        @verify_crossing(split.right, crossing, edit region)
      }

      region[split.feature] = range
    }
  }
}

// Checks that from `at`, no row of the region reaches a leaf that's lower than `before`.
fn Walk.verify_floor(self, at: Size, before: F64, crossing: Crossing, edit region: List<Range>) {
  proved require @fits(at, region) and before.is_finite()
  decreases @nodes.size - at

  claim if succeeds { identical(region, old region) }
  claim if succeeds {
    every row: List<F64> {
      if is_in(old region, row) { before <= value_from(@nodes, at, row) }
    }
  }

  claim if fails Violation(found) {
    found.is_at(@number, crossing.split, crossing.feature)
      and identical(found.before, before)
      and any row: List<F64> {
        is_in(old region, row) and identical(value_from(@nodes, at, row), found.after)
      }
  }

  proof stays_in_bounds(self, at)
  prove is_in(region, some_row_in(region))
  if before <= @bounds[at].lowest { return }
  match @nodes[at] {
    :leaf(after) => fail Violation {
      tree: @number,
      split: crossing.split,
      feature: crossing.feature,
      before,
      after,
    }
    :split(split) => {
      range = region[split.feature]
      region[split.feature] = range.part(split, :left)
      if not region[split.feature].is_empty() {
        @verify_floor(split.left, before, crossing, edit region)
      }

      region[split.feature] = range.part(split, :right)
      if not region[split.feature].is_empty() {
        @verify_floor(split.right, before, crossing, edit region)
      }

      region[split.feature] = range
    }
  }
}
