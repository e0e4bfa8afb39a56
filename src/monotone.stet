// Checks that each tree of a forest is monotone in the declared features.
//
// A tree breaks a constraint if two rows differ only in that feature, and the better row reaches
// the lower leaf. Those rows part at a split on the feature. So at each such split, the check
// compares the leaves on one side with those on the other that the same row could move to.
// Comparing every leaf with every other would refuse trees that are monotone.
import ./forest {
  Feature, Forest, Split, Tree, differs_only_in, improves, is_well_formed, value_from,
}
import ./sets

// Moving `feature` across a split in its declared direction can take a tree from `before` down to
// `after`.
pub data Violation { tree: Size, split: Size, feature: Size, before: F64, after: F64 }

// Whether two rows go down together from the node `at` to the split `fork`, and part there.
spec fn diverge_at(tree: Tree, at: Int, row: [F64], other: [F64], fork: Int) -> Bool {
  decreases tree.nodes.size - at

  nodes = tree.nodes
  if not (0 <= at < nodes.size) { return false }
  :split(split) = nodes[at] else return false
  if split.feature >= row.size or split.feature >= other.size { return false }
  left = forest.goes_left(tree, split, row[split.feature])
  if left != forest.goes_left(tree, split, other[split.feature]) { return at == fork }
  next = if left { split.left } else { split.right }
  at < next < nodes.size and diverge_at(tree, next, row, other, fork)
}

// Whether two rows show, from the node `at` down, the very fall that the violation describes.
spec fn Violation.is_shown_by(
  self,
  features: [Feature],
  tree: Tree,
  at: Int,
  row: [F64],
  better: [F64],
) -> Bool {
  forest.is_better_row(features, row, better, @feature)
    and diverge_at(tree, at, row, better, @split)
    and identical(value_from(tree, at, row), @before)
    and identical(value_from(tree, at, better), @after)
    and @after < @before
}

// Whether the named split is on the named feature, and some rows do fall by crossing it.
pub spec fn Violation.is_real(self, model: Forest) -> Bool {
  @tree < model.trees.size
    and splits_on(model.trees[@tree], @split, @feature)
    and any row: List<F64>, better: List<F64> {
      @is_shown_by(model.features, model.trees[@tree], 0, row, better)
    }
}

spec fn splits_on(tree: Tree, at: Size, feature: Size) -> Bool {
  at < tree.nodes.size and tree.nodes[at] is :split(split) and split.feature == feature
}

// Fails with the first Violation, if there is one.
pub fn verify(model: Forest) {
  require model.is_well_formed()
  proved require model.keeps_categories_unordered()

  claim if succeeds { forest.is_monotone(model) }

  // No model of monotone trees is refused, and a refusal names a real fall.
  claim succeeds == every tree in model.trees { forest.tree_is_monotone(model.features, tree) }
  claim if fails Violation(found) { found.is_real(model) }
  claim terminates

  var region = List.filled(model.features.size, Values.whole())
  for number, tree in model.trees {
    invariant region.size == model.features.size
    invariant every values in region { identical(values, Values.whole()) }
    invariant every done in model.trees[..number] { forest.tree_is_monotone(model.features, done) }

    walk = Walk {
      number,
      features: model.features,
      tree,
      bounds: bounds_of(tree, model.features.size),
    }

    walk.verify_subtree(0, edit region)
  }

  proof forest.sum_is_monotone(model)
}

type Side = left | right

fn child(split: Split, side: Side) -> Size {
  if side == :left { split.left } else { split.right }
}

spec fn is_number_on(side: Side, split: Split, cell: F64) -> Bool {
  split.test is :at_most(threshold, _, _)
    and if side == :left { cell <= threshold } else { cell > threshold }
}

// The values that a numeric feature can have on the way to a node.
type Range { above: F64, up_to: F64, may_be_missing: Bool }

fn Range.whole() -> Range {
  Range { above: -F64.infinity(), up_to: F64.max_value(), may_be_missing: true }
}

fn Range.is_empty(self) -> Bool { not (@above < @up_to or @may_be_missing) }

spec fn Range.has(self, cell: F64) -> Bool {
  if cell.is_nan() { @may_be_missing } else { @above < cell <= @up_to }
}

spec fn Range.is_inhabited(self) -> Bool {
  not @is_empty() and not @above.is_nan() and @up_to <= F64.max_value()
}

// The values that a numeric split sends to one side.
fn Range.part(self, threshold: F64, missing_goes_left: Bool, side: Side) -> Range {
  proved require not threshold.is_nan()

  claim every cell: F64 {
    goes_left = if cell.is_nan() { missing_goes_left } else { cell <= threshold }
    result.has(cell) == (@has(cell) and goes_left == (side == :left))
  }

  may_be_missing = @may_be_missing and missing_goes_left == (side == :left)
  match side {
    :left => Range { above: @above, up_to: min(@up_to, threshold), may_be_missing }
    :right => Range { above: max(@above, threshold), up_to: @up_to, may_be_missing }
  }
}

// The values that a categorical feature can have on the way to a node.
type Codes =
  | among(List<u32>)    // the codes in a set
  | outside(List<u32>)  // every other code, and the missing value

fn Codes.is_empty(self) -> Bool { self is :among(set) and sets.is_empty(set) }

spec fn Codes.has(self, cell: F64) -> Bool {
  match self {
    :among(set) => sets.has_cell(set, cell)
    :outside(set) => not sets.has_cell(set, cell)
  }
}

// The values that a split by `set` sends to one side.
fn Codes.part(self, set: [u32], side: Side) -> Codes {
  claim every cell: F64 {
    result.has(cell) == (@has(cell) and sets.has_cell(set, cell) == (side == :left))
  }

  match (self, side) {
    (:among(codes), :left) => :among(sets.intersection(codes, set))
    (:among(codes), :right) => :among(sets.difference(codes, set))
    (:outside(codes), :left) => :among(sets.difference(set, codes))
    (:outside(codes), :right) => :outside(sets.union(codes, set))
  }
}

// A *region* has one of these for each feature. Splits only narrow the half that suits the feature.
// It isn't a variant, since that slowed the check of numeric splits.
type Values { range: Range, codes: Codes }

fn Values.whole() -> Values { Values { range: Range.whole(), codes: :outside([]) } }

spec fn Values.has(self, cell: F64) -> Bool { @range.has(cell) and @codes.has(cell) }

spec fn is_in(region: [Values], row: [F64]) -> Bool {
  row.size == region.size and every feature in 0..row.size { region[feature].has(row[feature]) }
}

// Whether a region has a row, and only has rows of finite or missing values. The check never enters
// any other region, which is why each fall that it finds is real.
spec fn is_inhabited(features: [Feature], region: [Values]) -> Bool {
  region.size == features.size and every at, values in region { values.is_inhabited(features[at]) }
}

spec fn Values.is_inhabited(self, feature: Feature) -> Bool {
  if feature.is_categorical {
    not @codes.is_empty() and identical(@range, Range.whole())
  } else {
    @range.is_inhabited() and @codes is :outside(set) and set.size == 0
  }
}

spec fn Values.example(self, feature: Feature) -> F64 {
  claim if @is_inhabited(feature) { @has(result) }

  if not feature.is_categorical and @range.above < @range.up_to { return @range.up_to }
  if @codes is :among(set) and sets.first_from(set, 0) is some(code) {
    F64(code)
  } else {
    F64.nan()
  }
}

spec fn some_row_in(features: [Feature], region: [Values]) -> [F64] {
  claim if is_inhabited(features, region) { is_in(region, result) }

  range_list(0, min(features.size, region.size)).map(at => region[at].example(features[at]))
}

// The lowest and highest leaves below a node, whether or not a row can reach them.
data Bounds { lowest: F64, highest: F64 }

// Whether a node's bounds are its own value, or cover its children's bounds.
spec fn covers(tree: Tree, bounds: [Bounds], at: Int) -> Bool {
  nodes = tree.nodes
  0 <= at < nodes.size and bounds.size == nodes.size and match nodes[at] {
    :leaf(value) => bounds[at].lowest == value and bounds[at].highest == value
    :split(split) => split.left < nodes.size
      and split.right < nodes.size
      and bounds[at].lowest <= bounds[split.left].lowest
      and bounds[at].lowest <= bounds[split.right].lowest
      and bounds[at].highest >= bounds[split.left].highest
      and bounds[at].highest >= bounds[split.right].highest
  }
}

fn bounds_of(tree: Tree, width: Size) -> List<Bounds> {
  proved require is_well_formed(tree, width)

  claim result.size == tree.nodes.size and every at in 0..result.size { covers(tree, result, at) }

  nodes = tree.nodes
  var bounds = List.filled(nodes.size, Bounds { lowest: 0.0, highest: 0.0 })
  for at in reverse 0..nodes.size {
    bounds[at] = match nodes[at] {
      :leaf(value) => Bounds { lowest: value, highest: value }
      :split(split) => Bounds {
        lowest: min(bounds[split.left].lowest, bounds[split.right].lowest),
        highest: max(bounds[split.left].highest, bounds[split.right].highest),
      }
    }
  }

  bounds
}

// One tree that's being checked. Each of its methods narrows the region as it descends, and has put
// it back if it succeeds.
type Walk { number: Size, features: [Feature], tree: read Tree, bounds: List<Bounds> }
  claim is_well_formed(@tree, @features.size) and forest.splits_suit(@features, @tree)
  claim every feature in @features {
    if feature.is_categorical { feature.constraint == :free }
  }
  claim @bounds.size == @tree.nodes.size
    and every at in 0..@tree.nodes.size { covers(@tree, @bounds, at) }

spec fn Walk.fits(self, at: Size, region: [Values]) -> Bool {
  at < @tree.nodes.size and is_inhabited(@features, region)
}

proof fn stays_in_bounds(walk: Walk, at: Size) {
  require at < walk.tree.nodes.size
  decreases walk.tree.nodes.size - at

  claim every row: List<F64> {
    if row.size == walk.features.size {
      walk.bounds[at].lowest <= value_from(walk.tree, at, row) <= walk.bounds[at].highest
    }
  }

  if walk.tree.nodes[at] is :split(split) {
    stays_in_bounds(walk, split.left)
    stays_in_bounds(walk, split.right)
  }
}

// A move across a split, which gives `feature` a value in `range` and so takes a row to the node
// `to`.
data Crossing { split: Size, feature: Size, range: Range, to: Size }

spec fn Violation.is_at(self, tree: Size, split: Size, feature: Size) -> Bool {
  @tree == tree and @split == split and @feature == feature and @after < @before
}

// Visits each child of a split that a row of the region can reach, with the part of the region that
// does.
inline fn Walk.visit_children(
  self,
  split: Split,
  edit region: List<Values>,
  visit: fn(Size, edit List<Values>) fails Violation,
) {
  match split.test {
    :at_most(threshold, missing_goes_left, _) => {
      range = region[split.feature].range
      region[split.feature].range = range.part(threshold, missing_goes_left, :left)
      if not region[split.feature].range.is_empty() { visit(split.left, edit region) }
      region[split.feature].range = range.part(threshold, missing_goes_left, :right)
      if not region[split.feature].range.is_empty() { visit(split.right, edit region) }
      region[split.feature].range = range
    }
    :in_set(set) => visit_by_set(split, @tree.sets[set], edit region, visit)
  }
}

fn visit_by_set(
  split: Split,
  set: [u32],
  edit region: List<Values>,
  visit: fn(Size, edit List<Values>) fails Violation,
) {
  left = region[split.feature].codes.part(set, :left)
  codes = replace(edit region[split.feature].codes, left)
  if not region[split.feature].codes.is_empty() { visit(split.left, edit region) }
  region[split.feature].codes = codes.part(set, :right)
  if not region[split.feature].codes.is_empty() { visit(split.right, edit region) }
  region[split.feature].codes = codes
}

// Checks every split from `at` down that a row of the region can reach.
fn Walk.verify_subtree(self, at: Size, edit region: List<Values>) {
  proved require @fits(at, region)
  decreases @tree.nodes.size - at

  claim if succeeds { identical(region, old region) }
  claim if succeeds {
    every row: List<F64>, better: List<F64>, feature: Int {
      if is_in(old region, row)
          and is_in(old region, better)
          and improves(@features, row, better, feature) {
        value_from(@tree, at, row) <= value_from(@tree, at, better)
      }
    }
  }

  claim if fails Violation(found) {
    found.tree == @number
      and splits_on(@tree, found.split, found.feature)
      and any row: List<F64>, better: List<F64> {
        is_in(old region, row)
          and is_in(old region, better)
          and found.is_shown_by(@features, @tree, at, row, better)
      }
  }

  :split(split) = @tree.nodes[at] else return
  match @features[split.feature].constraint {
    :increasing => @verify_split(at, split, worse: :left, better: :right, edit region)
    :decreasing => @verify_split(at, split, worse: :right, better: :left, edit region)
    :free => {}
  }

  @visit_children(split, edit region, (next, edit part) => @verify_subtree(next, edit part))
}

// Checks that no row of the region loses by crossing a split from its worse side to its better one.
fn Walk.verify_split(
  self,
  at: Size,
  split: Split,
  worse: Side,
  better: Side,
  edit region: List<Values>,
) {
  proved require @fits(at, region) and identical(@tree.nodes[at], :split(split))
  proved require split.test is :at_most(_, _, _)

  claim if succeeds { identical(region, old region) }
  claim if succeeds {
    every row: List<F64>, moved: List<F64> {
      if is_in(old region, row)
          and is_in(old region, moved)
          and differs_only_in(row, moved, split.feature)
          and is_number_on(worse, split, row[split.feature])
          and is_number_on(better, split, moved[split.feature]) {
        value_from(@tree, child(split, worse), row)
          <= value_from(@tree, child(split, better), moved)
      }
    }
  }

  claim if fails Violation(found) {
    found.is_at(@number, at, split.feature) and any row: List<F64>, moved: List<F64> {
      is_in(old region, row)
        and is_in(old region, moved)
        and differs_only_in(row, moved, split.feature)
        and is_number_on(worse, split, row[split.feature])
        and is_number_on(better, split, moved[split.feature])
        and identical(value_from(@tree, child(split, worse), row), found.before)
        and identical(value_from(@tree, child(split, better), moved), found.after)
    }
  }

  :at_most(threshold, missing_goes_left, _) = split.test else panic("a declared feature is numeric")
  range = region[split.feature].range

  // A missing value is neither higher nor lower than another, so it takes no part in a crossing.
  numbers = Range { ..range, may_be_missing: false }
  start = numbers.part(threshold, missing_goes_left, worse)
  end = numbers.part(threshold, missing_goes_left, better)
  if start.is_empty() or end.is_empty() { return }

  region[split.feature].range = start
  crossing = Crossing { split: at, feature: split.feature, range: end, to: child(split, better) }
  @verify_crossing(child(split, worse), crossing, edit region)
  region[split.feature].range = range
}

// Follows the region's rows from `at` to each leaf that they reach before the crossing.
fn Walk.verify_crossing(self, at: Size, crossing: Crossing, edit region: List<Values>) {
  proved require @fits(at, region)
    and crossing.to < @tree.nodes.size
    and crossing.feature < region.size
  proved require crossing.range.is_inhabited()
  proved require not @features[crossing.feature].is_categorical
  decreases @tree.nodes.size - at

  claim if succeeds { identical(region, old region) }
  claim if succeeds {
    every row: List<F64>, moved: List<F64> {
      if is_in(old region, row)
          and differs_only_in(row, moved, crossing.feature)
          and crossing.range.has(moved[crossing.feature]) {
        value_from(@tree, at, row) <= value_from(@tree, crossing.to, moved)
      }
    }
  }

  claim if fails Violation(found) {
    found.is_at(@number, crossing.split, crossing.feature)
      and any row: List<F64>, moved: List<F64> {
        is_in(old region, row)
          and differs_only_in(row, moved, crossing.feature)
          and crossing.range.has(moved[crossing.feature])
          and identical(value_from(@tree, at, row), found.before)
          and identical(value_from(@tree, crossing.to, moved), found.after)
      }
  }

  proof stays_in_bounds(self, at)
  proof stays_in_bounds(self, crossing.to)
  if @bounds[at].highest <= @bounds[crossing.to].lowest { return }
  match @tree.nodes[at] {
    :leaf(before) => {
      range = region[crossing.feature].range
      region[crossing.feature].range = crossing.range

      // Any row after the crossing can be moved back, to one that reaches this leaf.
      spec back = some_row_in(@features, old region)[crossing.feature]
      prove every moved: List<F64> {
        if is_in(region, moved) {
          row = moved.with_item_at(crossing.feature, back)
          is_in(old region, row) and differs_only_in(row, moved, crossing.feature)
        }
      }

      @verify_floor(crossing.to, before, crossing, edit region)
      region[crossing.feature].range = range
    }
    :split(split) => {
      @visit_children(
        split,
        edit region,
        (next, edit part) => @verify_crossing(next, crossing, edit part),
      )
    }
  }
}

// Checks that from `at`, no row of the region reaches a leaf that's lower than `before`.
fn Walk.verify_floor(self, at: Size, before: F64, crossing: Crossing, edit region: List<Values>) {
  proved require @fits(at, region) and before.is_finite()
  decreases @tree.nodes.size - at

  claim if succeeds { identical(region, old region) }
  claim if succeeds {
    every row: List<F64> {
      if is_in(old region, row) { before <= value_from(@tree, at, row) }
    }
  }

  claim if fails Violation(found) {
    found.is_at(@number, crossing.split, crossing.feature)
      and identical(found.before, before)
      and any row: List<F64> {
        is_in(old region, row) and identical(value_from(@tree, at, row), found.after)
      }
  }

  proof stays_in_bounds(self, at)
  prove is_in(region, some_row_in(@features, region))
  if before <= @bounds[at].lowest { return }
  match @tree.nodes[at] {
    :leaf(after) => fail Violation {
      tree: @number,
      split: crossing.split,
      feature: crossing.feature,
      before,
      after,
    }
    :split(split) => {
      @visit_children(
        split,
        edit region,
        (next, edit part) => @verify_floor(next, before, crossing, edit part),
      )
    }
  }
}
