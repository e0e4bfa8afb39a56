// The rows on which the library's scoring of a model is checked before that model is served, and
// the scores that they should get.
import random
import ./batches { can_score_row, cells_of }
import ./forest { Forest, Tree, value_from }
import ./sets

// Walking a row in Stet takes several times as long as it does in the library.
const row_count = 32

// Each feature is left out of one row in this many by turns, and of about as many more by chance,
// so that any two are sometimes missing together.
const missing_period = 8

// Each feature is missing, on one of its thresholds or codes, or just above one, since that's where
// two ways of walking a tree would disagree. So is either end of the range of zeros, at a split
// that takes them as missing. A model always gets the same rows.
pub fn rows_for(model: Forest) -> List<List<F64?>> {
  require model.is_well_formed()

  used = splits_by_feature(model)
  var rng = random.new(0)
  List.filled_by(row_count, number => {
    var row: List<F64?> = List.filled(model.features.size, none)
    for feature, places in used {
      if feature % missing_period == number % missing_period { continue }
      if rng.below(missing_period) == 0 { continue }
      place = places[rng.below(places.size)]
      row[feature] = random_value(model.trees[place.tree], place.node, edit rng)
    }

    row
  })
}

data Place { tree: Size, node: Size }

// A feature that no split uses has no entry, so no time goes into choosing its values.
fn splits_by_feature(model: Forest) -> Map<Size, List<Place>> {
  var used = Map<Size, List<Place>>()
  for number, tree in model.trees {
    for at, node in tree.nodes {
      :split(split) = node else continue
      used.get_or_insert(split.feature, []).push(Place { tree: number, node: at })
    }
  }

  used
}

// Returns a value for the feature of the split `at`.
fn random_value(tree: Tree, at: Size, edit rng: random.Rng) -> F64 {
  :split(split) = tree.nodes[at] else panic("only splits are listed")
  is_on = rng.chance(0.5)
  match split.test {
    :at_most(_, _, true) if rng.chance(0.5) => random_end_of_zeros(edit rng, is_on)
    :at_most(threshold, _, _) => {
      value = if is_on { threshold } else { threshold.nextafter(F64.infinity()) }

      // A threshold may be infinite, and then this is as near to it as a cell can be.
      value.clamp(-F64.max_value(), F64.max_value())
    }
    :in_set(set) => F64(random_code(tree.sets[set], edit rng) + if is_on { 0 } else { 1 })
  }
}

// Returns the lowest or highest zero, or else the number just beyond it.
fn random_end_of_zeros(edit rng: random.Rng, is_on: Bool) -> F64 {
  size = if is_on { forest.zero_limit } else { forest.zero_limit.nextafter(1.0) }
  if rng.chance(0.5) { size } else { -size }
}

// Returns the set's next code from a random place, or that place if the set has no more.
fn random_code(set: [u32], edit rng: random.Rng) -> Size {
  start = rng.below(32 * set.size + 1)
  sets.first_from(set, start) else start
}

// The score that the library has to give a row.
pub fn expected_score(model: Forest, row: [F64?]) -> F64 {
  proved require model.is_well_formed() and can_score_row(row, model.features.size)

  claim identical(result, forest.score(model.trees, cells_of(row)))

  var total = 0.0
  for tree in model.trees { total += walk(tree, row) }
  total
}

fn walk(tree: Tree, row: [F64?]) -> F64 {
  proved require forest.is_well_formed(tree, row.size) and can_score_row(row, row.size)

  claim identical(result, value_from(tree, 0, cells_of(row)))

  var at: Size = 0
  loop {
    match tree.nodes[at] {
      :leaf(value) => return value
      :split(split) => {
        cell = row[split.feature]
        goes_left = match split.test {
          :at_most(threshold, missing_goes_left, zero_is_missing) => match cell {
            some(value) if not (zero_is_missing and forest.is_zero(value)) => value <= threshold
            else => missing_goes_left
          }
          :in_set(set) => cell?.to_int() is some(code) and sets.contains(tree.sets[set], code)
        }

        at = if goes_left { split.left } else { split.right }
      }
    }
  }
}
