import random
import ./library { Ensemble }
import ./sketches { Sketch, Test }

fn violation(constraints: [Int], trees: [Sketch]) -> Violation? {
  :ok(ensemble) = Ensemble.open(sketches.model_file(constraints, trees)) else panic("not opened")
  :ok(model) = ensemble.forest() else panic("not read")
  verify(model) catch e { return e }
  none
}

fn fork(feature: Size, threshold: F64, take left: Sketch, take right: Sketch) -> Sketch {
  :fork(Test { feature, threshold }, left, right)
}

fn step(feature: Size, threshold: F64, left: F64, right: F64) -> Sketch {
  fork(feature, threshold, :leaf(left), :leaf(right))
}

fn threshold_fall(tree: Size, split: Size, feature: Size, before: F64, after: F64) -> Violation {
  Violation { tree, split, feature, move: :across_threshold, before, after }
}

test "a step has to go the declared way, or be level" {
  expect violation([1, -1, 0], [step(0, 0.0, 1.0, 2.0), step(1, 0.0, 2.0, 1.0)]) is none
  expect violation([1, -1, 0], [step(each(0, 1), 0.0, 1.0, 1.0), step(2, 0.0, 2.0, 1.0)]) is none
  expect violation([1, -1, 0], [:leaf(5.0), step(0, 0.0, 2.0, 1.0)])
    == threshold_fall(tree: 1, split: 0, feature: 0, before: 2.0, after: 1.0)
  expect violation([1, -1, 0], [fork(2, 0.0, :leaf(0.0), step(1, 0.0, 1.0, 2.0))])
    == threshold_fall(tree: 0, split: 1, feature: 1, before: 2.0, after: 1.0)
}

test "the smallest fall is refused" {
  expect violation([1, 0, 0], [step(0, 0.0, 1.0000000000000002, 1.0)]) is not none
}

test "leaves that no row can move between aren't compared" {
  tree = fork(0, 0.0, step(1, 0.0, 1.0, 10.0), step(1, 0.0, 2.0, 11.0))
  expect violation([1, 0, 0], [tree]) is none
}

test "a fall that only shows when another feature is missing is refused" {
  after: Sketch =
    :fork(Test { feature: 1, threshold: 0.0, missing_goes_left: true }, :leaf(2.0), :leaf(11.0))
  expect violation([1, 0, 0], [fork(0, 0.0, step(1, 0.0, 1.0, 10.0), after)])
    == threshold_fall(tree: 0, split: 0, feature: 0, before: 10.0, after: 2.0)
}

test "a split that only sets missing values apart breaks nothing" {
  expect violation([1, 0, 0], [step(0, F64.infinity(), 2.0, 1.0)]) is none
}

test "a fall is refused even if another tree makes up for it" {
  expect violation([1, 0, 0], [step(0, 0.0, 0.0, 9.0), step(0, 0.0, 1.0, 0.0)]) is not none
}

fn by_set(take set: List<Int>, take left: Sketch, take right: Sketch) -> Sketch {
  :fork(Test { feature: 1, set }, left, right)
}

test "a fall only counts if one category takes both rows to its leaves" {
  before = by_set([1, 2, 40], by_set([1, 40], :leaf(6.0), :leaf(2.0)), :leaf(1.0))
  expect violation([1, 0, 0], [fork(0, 0.0, before, by_set([2, 3], :leaf(3.0), :leaf(7.0)))])
    is none
  expect violation([1, 0, 0], [fork(0, 0.0, before, by_set([3, 40], :leaf(3.0), :leaf(7.0)))])
    == threshold_fall(tree: 0, split: 0, feature: 0, before: 6.0, after: 3.0)
}

test "sets that meet in pairs, but have no code in common, hide a fall" {
  tree = by_set(
    [1, 2],
    by_set([2, 3], by_set([1, 3], step(0, 0.0, 9.0, 1.0), :leaf(0.0)), :leaf(0.0)),
    :leaf(0.0),
  )
  expect violation([1, 0, 0], [tree]) is none
}

test "a fall that only shows outside every set is refused" {
  all: List<Int> = List.filled_by(32, code => code)
  tree = fork(0, 0.0, by_set(all, :leaf(1.0), :leaf(5.0)), by_set(all, :leaf(2.0), :leaf(4.0)))
  expect violation([1, 0, 0], [tree])
    == threshold_fall(tree: 0, split: 0, feature: 0, before: 5.0, after: 4.0)
}

fn split_count(tree: Sketch) -> Size {
  if tree is :fork(_, left, right) { 1 + split_count(left) + split_count(right) } else { 0 }
}

// The number and test of the split at which two rows go different ways. They have to reach
// different leaves.
fn parting_split(tree: Sketch, a: [F64?], b: [F64?], number: Size = 0) -> (Size, Test) {
  :fork(test, left, right) = tree else panic("the rows reach the same leaf")
  if test.sends_left(a) != test.sends_left(b) { return (number, test) }
  if test.sends_left(a) { return parting_split(left, a, b, number + 1) }
  parting_split(right, a, b, number + 1 + split_count(left))
}

// The threshold is only to blame if the split sends both values the way that it says.
fn move_at(test: Test, from: F64, to: F64) -> Move {
  for (value, move) in [(from, Move.from_zero), (to, Move.to_zero)] {
    if test.sends_left([value, value, value]) != (value <= test.threshold) { return move }
  }

  :across_threshold
}

// Finds every violation by trying each row with each better value of each feature.
fn all_violations(
  constraints: [Int],
  number: Size,
  tree: Sketch,
  categorical: [Int] = [],
  levels: [F64] = sketches.levels,
) -> List<Violation> {
  var found = List<Violation>()
  for row in sketches.all_rows(categorical, levels) {
    for feature, sign in constraints {
      from = row[feature] else continue
      for to in levels.filter(level => (level - from) * F64(sign) > 0.0) {
        var moved = copy row
        moved[feature] = to
        (before, after) = (tree.value(row), tree.value(moved))
        if after >= before { continue }
        (split, test) = parting_split(tree, row, moved)
        move = move_at(test, from, to)
        found.push(Violation { tree: number, split, feature, move, before, after })
      }
    }
  }

  found
}

test "a model is refused exactly when a tree can fall, and the refusal names a real fall" (
  seed: u32,
) {
  var rng = random.new(seed), trees = List<Sketch>(), expected = List<Violation>()
  constraints = List.filled_by(sketches.width, _ => rng.below(3) - 1)
  for number in 0..1 + rng.below(2) {
    trees.push(sketches.random_tree(edit rng, 1 + rng.below(5)))
    expected.append(all_violations(constraints, number, trees[number]))
  }

  match violation(constraints, trees) {
    some(found) => expect expected.has(found)
    none => expect expected == []
  }
}

test "the same holds of trees that have categorical splits" (seed: u32) {
  var rng = random.new(seed)
  categorical: List<Int> = each([1], [1, 2])
  constraints = [2 * rng.below(2) - 1, 0, 0]
  tree = sketches.random_tree(edit rng, 2 + rng.below(4), categorical)
  expected = all_violations(constraints, 0, tree, categorical)
  match violation(constraints, [tree]) {
    some(found) => expect expected.has(found)
    none => expect expected == []
  }
}

fn zero_step(
  threshold: F64,
  zero_goes_left: Bool,
  take left: Sketch,
  take right: Sketch,
) -> Sketch {
  :fork(
    Test { feature: 0, threshold, missing_goes_left: zero_goes_left, zero_is_missing: true },
    left,
    right,
  )
}

test "a zero that goes against the threshold can't make a score fall" {
  for (sign, threshold, zero_goes_left, move) in [
    (1, 5.0, false, Move.from_zero),
    (1, -5.0, true, Move.to_zero),
    (-1, 5.0, false, Move.to_zero),
    (-1, -5.0, true, Move.from_zero),
  ] {
    (left, right) = if sign == 1 { (1.0, 2.0) } else { (2.0, 1.0) }
    expect violation(
      [sign, 0, 0],
      [zero_step(threshold, zero_goes_left, :leaf(left), :leaf(right))],
    ) == Violation { tree: 0, split: 0, feature: 0, move, before: 2.0, after: 1.0 }
    expect violation(
      [sign, 0, 0],
      [zero_step(threshold, not zero_goes_left, :leaf(left), :leaf(right))],
    ) is none
    expect violation([sign, 0, 0], [zero_step(threshold, zero_goes_left, :leaf(1.0), :leaf(1.0))])
      is none
  }
}

test "a zero that goes against the threshold is accepted if later splits put it back in order" {
  // Below 0 the output is 1, at 0 it's 2, up to 5 it's 3, and then it's 4.
  tree = zero_step(5.0, false, step(0, 0.0, 1.0, 3.0), step(0, 5.0, 2.0, 4.0))
  expect violation([1, 0, 0], [tree]) is none
}

test "a split that only sets zero apart has falls on both sides of it" {
  (left, right, move) = each((1.0, 2.0, Move.from_zero), (2.0, 1.0, Move.to_zero))
  expect violation([1, 0, 0], [zero_step(F64.infinity(), false, :leaf(left), :leaf(right))])
    == Violation { tree: 0, split: 0, feature: 0, move, before: 2.0, after: 1.0 }
}

test "a fall that only shows when another feature is zero is refused" {
  // A missing value doesn't get to the second split, and of the numbers that do, only zero goes
  // right.
  inner = zero_step(5.0, false, :leaf(0.0), step(1, 0.0, 2.0, 1.0))
  expect violation([0, 1, 0], [fork(0, 3.0, inner, :leaf(0.0))])
    == threshold_fall(tree: 0, split: 2, feature: 1, before: 2.0, after: 1.0)
  expect violation([0, 1, 0], [fork(0, -3.0, inner, :leaf(0.0))]) is none
}

test "with zero as missing too, a model is refused exactly when it can fall, for a real fall" (
  seed: u32,
) {
  var rng = random.new(seed)
  categorical: List<Int> = each([], [1])
  constraints = [2 * rng.below(2) - 1, 0, rng.below(3) - 1]
  tree = sketches.random_tree(edit rng, 1 + rng.below(4), categorical).with_zero_splits(edit rng)
  expected = all_violations(constraints, 0, tree, categorical, sketches.fine_levels)
  match violation(constraints, [tree]) {
    some(found) => expect expected.has(found)
    none => expect expected == []
  }
}
