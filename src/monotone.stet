// Checks that each tree of a forest is monotone in the declared features.
//
// A tree breaks a constraint if two rows differ only in that feature, and the better row reaches
// the lower leaf. Those rows diverge at a split on the feature. So at each such split, the check
// compares the leaves on one side with those on the other that the same row could move to.
// Comparing every leaf with every other would refuse trees that are monotone.
//
// A zero is a number to the caller even where a split takes it as missing. So rows can also
// diverge there by moving to or from zero, without crossing the threshold.
import ./forest {
  Feature, Forest, Split, Tree, differs_only_in, improves, is_well_formed, value_from,
}
import ./regions { Numbers, Side, Values, is_in, is_inhabited, some_row_in }
import ./violations { Move, Violation, splits_on }

// Fails with the first Violation, if there is one.
pub fn verify(model: Forest) {
  require model.is_well_formed()
  proved require model.keeps_categories_unordered()

  claim if succeeds { forest.is_monotone(model) }

  // No model of monotone trees is refused, and a refusal names a real fall.
  claim succeeds == every tree in model.trees { forest.tree_is_monotone(model.features, tree) }
  claim if fails Violation(found) { found.is_real(model) }
  claim terminates

  var region = List.filled(model.features.size, Values.whole())
  for number, tree in model.trees {
    invariant region.size == model.features.size
    invariant every values in region { identical(values, Values.whole()) }
    invariant every done in model.trees[..number] { forest.tree_is_monotone(model.features, done) }

    walk = Walk {
      number,
      features: model.features,
      tree,
      bounds: bounds_of(tree, model.features.size),
    }

    walk.verify_subtree(0, edit region)
  }

  proof forest.sum_is_monotone(model)
}

fn child(split: Split, side: Side) -> Size {
  if side == :left { split.left } else { split.right }
}

// The lowest and highest leaves below a node, whether or not a row can reach them.
data Bounds { lowest: F64, highest: F64 }

// Whether a node's bounds are its own value, or cover its children's bounds.
spec fn covers(tree: Tree, bounds: [Bounds], at: Int) -> Bool {
  nodes = tree.nodes
  0 <= at < nodes.size and bounds.size == nodes.size and match nodes[at] {
    :leaf(value) => bounds[at].lowest == value and bounds[at].highest == value
    :split(split) => split.left < nodes.size
      and split.right < nodes.size
      and bounds[at].lowest <= bounds[split.left].lowest
      and bounds[at].lowest <= bounds[split.right].lowest
      and bounds[at].highest >= bounds[split.left].highest
      and bounds[at].highest >= bounds[split.right].highest
  }
}

fn bounds_of(tree: Tree, width: Size) -> List<Bounds> {
  proved require is_well_formed(tree, width)

  claim result.size == tree.nodes.size and every at in 0..result.size { covers(tree, result, at) }

  nodes = tree.nodes
  var bounds = List.filled(nodes.size, Bounds { lowest: 0.0, highest: 0.0 })
  for at in reverse 0..nodes.size {
    bounds[at] = match nodes[at] {
      :leaf(value) => Bounds { lowest: value, highest: value }
      :split(split) => Bounds {
        lowest: min(bounds[split.left].lowest, bounds[split.right].lowest),
        highest: max(bounds[split.left].highest, bounds[split.right].highest),
      }
    }
  }

  bounds
}

// One tree that's being checked. Each of its methods narrows the region as it descends, and has put
// it back if it succeeds.
type Walk { number: Size, features: [Feature], tree: read Tree, bounds: List<Bounds> }
  claim is_well_formed(@tree, @features.size) and forest.splits_suit(@features, @tree)
  claim every feature in @features {
    if feature.is_categorical { feature.constraint == :free }
  }
  claim @bounds.size == @tree.nodes.size
    and every at in 0..@tree.nodes.size { covers(@tree, @bounds, at) }

spec fn Walk.fits(self, at: Size, region: [Values]) -> Bool {
  at < @tree.nodes.size and is_inhabited(@features, region)
}

proof fn stays_in_bounds(walk: Walk, at: Size) {
  require at < walk.tree.nodes.size
  decreases walk.tree.nodes.size - at

  claim every row: List<F64> {
    if row.size == walk.features.size {
      walk.bounds[at].lowest <= value_from(walk.tree, at, row) <= walk.bounds[at].highest
    }
  }

  if walk.tree.nodes[at] is :split(split) {
    stays_in_bounds(walk, split.left)
    stays_in_bounds(walk, split.right)
  }
}

// A move across a split, which gives `feature` one of `numbers` and so takes a row to the node
// `to`.
data Crossing { split: Size, feature: Size, move: Move, numbers: Numbers, to: Size }

// Visits each child of a split that a row of the region can reach, with the part of the region that
// does.
inline fn Walk.visit_children(
  self,
  split: Split,
  edit region: List<Values>,
  visit: fn(Size, edit List<Values>) fails Violation,
) {
  match split.test {
    // Narrowing the range alone is much quicker, and is all that most splits need.
    :at_most(threshold, missing_goes_left, false)
        if region[split.feature].numbers.for_zeros is none => {
      range = region[split.feature].numbers.range
      region[split.feature].numbers.range = range.narrow(threshold, missing_goes_left, :left)
      if not region[split.feature].numbers.range.is_empty() { visit(split.left, edit region) }
      region[split.feature].numbers.range = range.narrow(threshold, missing_goes_left, :right)
      if not region[split.feature].numbers.range.is_empty() { visit(split.right, edit region) }
      region[split.feature].numbers.range = range
    }
    :at_most(_, _, _) => visit_by_numbers(split, edit region, visit)
    :in_set(set) => visit_by_set(split, @tree.sets[set], edit region, visit)
  }
}

// This is inlined because the deepest tree leaves no room on the stack for a second call per level.
inline fn visit_by_numbers(
  split: Split,
  edit region: List<Values>,
  visit: fn(Size, edit List<Values>) fails Violation,
) {
  numbers = region[split.feature].numbers
  region[split.feature].numbers = numbers.narrow(split.test, :left)
  if not region[split.feature].numbers.is_empty() { visit(split.left, edit region) }
  region[split.feature].numbers = numbers.narrow(split.test, :right)
  if not region[split.feature].numbers.is_empty() { visit(split.right, edit region) }
  region[split.feature].numbers = numbers
}

fn visit_by_set(
  split: Split,
  set: [u32],
  edit region: List<Values>,
  visit: fn(Size, edit List<Values>) fails Violation,
) {
  left = region[split.feature].codes.narrow(set, :left)
  codes = replace(edit region[split.feature].codes, left)
  if not region[split.feature].codes.is_empty() { visit(split.left, edit region) }
  region[split.feature].codes = codes.narrow(set, :right)
  if not region[split.feature].codes.is_empty() { visit(split.right, edit region) }
  region[split.feature].codes = codes
}

// Checks every split from `at` down that a row of the region can reach.
fn Walk.verify_subtree(self, at: Size, edit region: List<Values>) {
  proved require @fits(at, region)
  decreases @tree.nodes.size - at

  claim if succeeds { identical(region, old region) }
  claim if succeeds {
    every row: List<F64>, better: List<F64>, feature: Int {
      if is_in(old region, row)
          and is_in(old region, better)
          and improves(@features, row, better, feature) {
        value_from(@tree, at, row) <= value_from(@tree, at, better)
      }
    }
  }

  claim if fails Violation(found) {
    found.tree == @number
      and splits_on(@tree, found.split, found.feature)
      and any row: List<F64>, better: List<F64> {
        is_in(old region, row)
          and is_in(old region, better)
          and found.is_shown_by(@features, @tree, at, row, better)
      }
  }

  :split(split) = @tree.nodes[at] else return
  match @features[split.feature].constraint {
    :increasing => @verify_split(at, split, better: :right, edit region)
    :decreasing => @verify_split(at, split, better: :left, edit region)
    :free => {}
  }

  @visit_children(split, edit region, (next, edit narrowed) => @verify_subtree(next, edit narrowed))
}

// Whether two rows differ only in a split's feature, and go different ways there.
spec fn Walk.separates(self, split: Split, row: [F64], moved: [F64]) -> Bool {
  split.feature < row.size
    and differs_only_in(row, moved, split.feature)
    and forest.goes_left(@tree, split, row[split.feature])
      != forest.goes_left(@tree, split, moved[split.feature])
}

// Checks that no row of the region loses by moving to the other side of a split, when its feature
// moves the better way.
fn Walk.verify_split(self, at: Size, split: Split, better: Side, edit region: List<Values>) {
  proved require @fits(at, region) and identical(@tree.nodes[at], :split(split))
  proved require split.test is :at_most(_, _, _)

  claim if succeeds { identical(region, old region) }
  claim if succeeds {
    every row: List<F64>, moved: List<F64> {
      if is_in(old region, row)
          and is_in(old region, moved)
          and @separates(split, row, moved)
          and better.is_way(row[split.feature], moved[split.feature]) {
        value_from(@tree, at, row) <= value_from(@tree, at, moved)
      }
    }
  }

  claim if fails Violation(found) {
    found.is_at(@number, at, split.feature, found.move) and any row: List<F64>, moved: List<F64> {
      is_in(old region, row)
        and is_in(old region, moved)
        and @separates(split, row, moved)
        and better.is_way(row[split.feature], moved[split.feature])
        and found.move.describes(split, row[split.feature], moved[split.feature])
        and identical(value_from(@tree, at, row), found.before)
        and identical(value_from(@tree, at, moved), found.after)
    }
  }

  :at_most(threshold, missing_goes_left, zero_is_missing) =
    split.test else panic("a declared feature is numeric")
  numbers = region[split.feature].numbers
  worse = better.opposite()

  // First come the values that the split sends the way that its threshold does.
  start = numbers.beside(threshold, worse).narrow(split.test, worse)
  end = numbers.beside(threshold, better).narrow(split.test, better)
  @verify_move(at, split, :across_threshold, start, end, better, edit region)
  if not zero_is_missing { return }

  // That leaves any zeros that it sends the other way, apart from the numbers around them.
  default_side: Side = if missing_goes_left { :left } else { :right }
  around = numbers.beside(threshold, default_side.opposite())
  zeros = Numbers { range: around.zeros() }
  before_zero = Numbers { range: around.range.beside_zero(worse) }
  after_zero = Numbers { range: around.range.beside_zero(better) }
  @verify_move(at, split, :to_zero, before_zero, zeros, default_side, edit region)
  @verify_move(at, split, :from_zero, zeros, after_zero, default_side.opposite(), edit region)
}

// Checks that no row of the region loses by moving from a value in `start` to one in `end`, which
// takes it from the other side of a split to `side`.
fn Walk.verify_move(
  self,
  at: Size,
  split: Split,
  move: Move,
  start: Numbers,
  end: Numbers,
  side: Side,
  edit region: List<Values>,
) {
  proved require @fits(at, region) and identical(@tree.nodes[at], :split(split))
  proved require split.test is :at_most(_, _, _)
  proved require start.is_within(region[split.feature].numbers)
    and end.is_within(region[split.feature].numbers)

  claim if succeeds { identical(region, old region) }
  claim if succeeds {
    every row: List<F64>, moved: List<F64> {
      if is_in(old region, row)
          and differs_only_in(row, moved, split.feature)
          and start.has(row[split.feature])
          and end.has(moved[split.feature]) {
        value_from(@tree, child(split, side.opposite()), row)
          <= value_from(@tree, child(split, side), moved)
      }
    }
  }

  claim if fails Violation(found) {
    found.is_at(@number, at, split.feature, move) and any row: List<F64>, moved: List<F64> {
      is_in(old region, row)
        and is_in(old region, moved)
        and differs_only_in(row, moved, split.feature)
        and start.has(row[split.feature])
        and end.has(moved[split.feature])
        and identical(value_from(@tree, child(split, side.opposite()), row), found.before)
        and identical(value_from(@tree, child(split, side), moved), found.after)
    }
  }

  if start.is_empty() or end.is_empty() { return }
  numbers = replace(edit region[split.feature].numbers, start)
  crossing = Crossing {
    split: at,
    feature: split.feature,
    move,
    numbers: end,
    to: child(split, side),
  }

  @verify_crossing(child(split, side.opposite()), crossing, edit region)
  region[split.feature].numbers = numbers
}

// Follows the region's rows from `at` to each leaf that they reach before the crossing.
fn Walk.verify_crossing(self, at: Size, crossing: Crossing, edit region: List<Values>) {
  proved require @fits(at, region)
    and crossing.to < @tree.nodes.size
    and crossing.feature < region.size
  proved require crossing.numbers.is_inhabited()
  proved require not @features[crossing.feature].is_categorical
  decreases @tree.nodes.size - at

  claim if succeeds { identical(region, old region) }
  claim if succeeds {
    every row: List<F64>, moved: List<F64> {
      if is_in(old region, row)
          and differs_only_in(row, moved, crossing.feature)
          and crossing.numbers.has(moved[crossing.feature]) {
        value_from(@tree, at, row) <= value_from(@tree, crossing.to, moved)
      }
    }
  }

  claim if fails Violation(found) {
    found.is_at(@number, crossing.split, crossing.feature, crossing.move)
      and any row: List<F64>, moved: List<F64> {
        is_in(old region, row)
          and differs_only_in(row, moved, crossing.feature)
          and crossing.numbers.has(moved[crossing.feature])
          and identical(value_from(@tree, at, row), found.before)
          and identical(value_from(@tree, crossing.to, moved), found.after)
      }
  }

  proof stays_in_bounds(self, at)
  proof stays_in_bounds(self, crossing.to)
  if @bounds[at].highest <= @bounds[crossing.to].lowest { return }
  match @tree.nodes[at] {
    :leaf(before) => {
      numbers = region[crossing.feature].numbers
      region[crossing.feature].numbers = crossing.numbers

      // Any row after the crossing can be moved back, to one that reaches this leaf.
      spec back = some_row_in(@features, old region)[crossing.feature]
      prove every moved: List<F64> {
        if is_in(region, moved) {
          row = moved.with_item_at(crossing.feature, back)
          is_in(old region, row) and differs_only_in(row, moved, crossing.feature)
        }
      }

      @verify_floor(crossing.to, before, crossing, edit region)
      region[crossing.feature].numbers = numbers
    }
    :split(split) => {
      @visit_children(
        split,
        edit region,
        (next, edit narrowed) => @verify_crossing(next, crossing, edit narrowed),
      )
    }
  }
}

// Checks that from `at`, no row of the region reaches a leaf that's lower than `before`.
fn Walk.verify_floor(self, at: Size, before: F64, crossing: Crossing, edit region: List<Values>) {
  proved require @fits(at, region) and before.is_finite() and @bounds[at].lowest < before
  decreases @tree.nodes.size - at

  claim if succeeds { identical(region, old region) }
  claim if succeeds {
    every row: List<F64> {
      if is_in(old region, row) { before <= value_from(@tree, at, row) }
    }
  }

  claim if fails Violation(found) {
    found.is_at(@number, crossing.split, crossing.feature, crossing.move)
      and identical(found.before, before)
      and any row: List<F64> {
        is_in(old region, row) and identical(value_from(@tree, at, row), found.after)
      }
  }

  prove is_in(region, some_row_in(@features, region))
  match @tree.nodes[at] {
    :leaf(after) => fail Violation {
      tree: @number,
      split: crossing.split,
      feature: crossing.feature,
      move: crossing.move,
      before,
      after,
    }
    :split(split) => {
      @visit_children(split, edit region, (next, edit narrowed) => {
        proof stays_in_bounds(self, next)
        if @bounds[next].lowest < before { @verify_floor(next, before, crossing, edit narrowed) }
      })
    }
  }
}
