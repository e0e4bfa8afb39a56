// Checks that each tree of a forest is monotone in the declared features.
//
// A tree breaks a constraint if two rows differ only in that feature, and the better row reaches
// the lower leaf. Those rows part at a split on the feature. So at each such split, the check
// compares the leaves on one side with those on the other that the same row could move to.
// Comparing every leaf with every other would refuse trees that are monotone.
import ./forest { Feature, Forest, Node, Split }

// Moving `feature` across a split in its declared direction can take a tree from `before` down to
// `after`.
pub data Violation { tree: Size, split: Size, feature: Size, before: F64, after: F64 }

// Fails with the first Violation, if there is one.
pub fn verify(model: Forest) {
  require model.is_well_formed()

  var region = List.filled(model.features.size, Range.whole())
  for number, tree in model.trees {
    walk = Walk {
      number,
      features: model.features,
      nodes: tree.nodes,
      bounds: bounds_of(tree.nodes),
    }

    walk.verify_subtree(0, edit region)
  }
}

type Side = left | right

fn child(split: Split, side: Side) -> Size {
  if side == :left { split.left } else { split.right }
}

// The values that a feature can have on the way to a node. A *region* has a Range for each feature.
type Range { above: F64, up_to: F64, may_be_missing: Bool }

fn Range.whole() -> Range {
  Range { above: -F64.infinity(), up_to: F64.max_value(), may_be_missing: true }
}

fn Range.is_empty(self) -> Bool { not (@above < @up_to or @may_be_missing) }

// The values that a split sends to one side.
fn Range.part(self, split: Split, side: Side) -> Range {
  may_be_missing = @may_be_missing and split.missing_goes_left == (side == :left)
  match side {
    :left => Range { above: @above, up_to: min(@up_to, split.threshold), may_be_missing }
    :right => Range { above: max(@above, split.threshold), up_to: @up_to, may_be_missing }
  }
}

// The lowest and highest leaves below a node, whether or not a row can reach them.
data Bounds { lowest: F64, highest: F64 }

fn bounds_of(nodes: [Node]) -> List<Bounds> {
  var bounds = List.filled(nodes.size, Bounds { lowest: 0.0, highest: 0.0 })
  for at in reverse 0..nodes.size {
    bounds[at] = match nodes[at] {
      :leaf(value) => Bounds { lowest: value, highest: value }
      :split(split) => Bounds {
        lowest: min(bounds[split.left].lowest, bounds[split.right].lowest),
        highest: max(bounds[split.left].highest, bounds[split.right].highest),
      }
    }
  }

  bounds
}

// One tree that's being checked. Each of its methods narrows the region as it descends, and has put
// it back if it succeeds.
type Walk { number: Size, features: [Feature], nodes: [Node], bounds: List<Bounds> }

// A move across a split, which gives `feature` a value in `range` and so takes a row to the node
// `to`.
data Crossing { split: Size, feature: Size, range: Range, to: Size }

// Checks every split from `at` down that a row of the region can reach.
fn Walk.verify_subtree(self, at: Size, edit region: List<Range>) {
  :split(split) = @nodes[at] else return
  match @features[split.feature].constraint {
    :increasing => @verify_split(at, split, worse: :left, better: :right, edit region)
    :decreasing => @verify_split(at, split, worse: :right, better: :left, edit region)
    :free => {}
  }

  range = region[split.feature]
  for side in Side.all {
    region[split.feature] = range.part(split, side)
    if not region[split.feature].is_empty() { @verify_subtree(child(split, side), edit region) }
  }

  region[split.feature] = range
}

// Checks that no row of the region loses by crossing a split from its worse side to its better one.
fn Walk.verify_split(
  self,
  at: Size,
  split: Split,
  worse: Side,
  better: Side,
  edit region: List<Range>,
) {
  range = region[split.feature]

  // A missing value is neither higher nor lower than another, so it takes no part in a crossing.
  numbers = Range { ..range, may_be_missing: false }
  start = numbers.part(split, worse)
  end = numbers.part(split, better)
  if start.is_empty() or end.is_empty() { return }

  region[split.feature] = start
  crossing = Crossing { split: at, feature: split.feature, range: end, to: child(split, better) }
  @verify_crossing(child(split, worse), crossing, edit region)
  region[split.feature] = range
}

// Follows the region's rows from `at` to each leaf that they reach before the crossing.
fn Walk.verify_crossing(self, at: Size, crossing: Crossing, edit region: List<Range>) {
  if @bounds[at].highest <= @bounds[crossing.to].lowest { return }
  match @nodes[at] {
    :leaf(before) => {
      range = region[crossing.feature]
      region[crossing.feature] = crossing.range
      @verify_floor(crossing.to, before, crossing, edit region)
      region[crossing.feature] = range
    }
    :split(split) => {
      range = region[split.feature]
      for side in Side.all {
        region[split.feature] = range.part(split, side)
        if region[split.feature].is_empty() { continue }
        @verify_crossing(child(split, side), crossing, edit region)
      }

      region[split.feature] = range
    }
  }
}

// Checks that from `at`, no row of the region reaches a leaf that's lower than `before`.
fn Walk.verify_floor(self, at: Size, before: F64, crossing: Crossing, edit region: List<Range>) {
  if before <= @bounds[at].lowest { return }
  match @nodes[at] {
    :leaf(after) => fail Violation {
      tree: @number,
      split: crossing.split,
      feature: crossing.feature,
      before,
      after,
    }
    :split(split) => {
      range = region[split.feature]
      for side in Side.all {
        region[split.feature] = range.part(split, side)
        if region[split.feature].is_empty() { continue }
        @verify_floor(child(split, side), before, crossing, edit region)
      }

      region[split.feature] = range
    }
  }
}
