// Rows for trying out the library's scoring on a model, before that model is served.
import random
import ./forest { Forest }
import ./sets

// Walking a row in Stet takes several times as long as it does in the library.
const row_count = 32

// Each feature is left out of one row in this many, however often the trees split on it.
const missing_period = 8

// Each feature is missing, on one of its thresholds or codes, or just above one, since that's where
// two ways of walking a tree would disagree. So is either end of the range of zeros, at a split
// that takes them as missing. A model always gets the same rows.
pub fn rows_for(model: Forest) -> List<List<F64?>> {
  require model.is_well_formed()

  var rng = random.new(0)
  List.filled_by(row_count, number => {
    var row = random_row(model, edit rng)
    for feature in number % missing_period..row.size by missing_period { row[feature] = none }
    row
  })
}

fn random_row(model: Forest, edit rng: random.Rng) -> List<F64?> {
  var row: List<F64?> = List.filled(model.features.size, none)
  if model.trees.is_empty() { return row }

  // Half of the nodes are splits, so this gives most of the features that are in use a value.
  for _ in 0..4 * row.size {
    tree = model.trees[rng.below(model.trees.size)]
    :split(split) = tree.nodes[rng.below(tree.nodes.size)] else continue
    is_on = rng.chance(0.5)
    value = match split.test {
      :at_most(_, _, true) if rng.chance(0.5) => random_end_of_zeros(edit rng, is_on)
      :at_most(threshold, _, _) => if is_on {
        threshold
      } else {
        threshold.nextafter(F64.infinity())
      }
      :in_set(set) => F64(random_code(tree.sets[set], edit rng) + if is_on { 0 } else { 1 })
    }

    if value.is_finite() { row[split.feature] = value }
  }

  row
}

// Returns the lowest or highest zero, or else the number just beyond it.
fn random_end_of_zeros(edit rng: random.Rng, is_on: Bool) -> F64 {
  size = if is_on { forest.zero_limit } else { forest.zero_limit.nextafter(1.0) }
  if rng.chance(0.5) { size } else { -size }
}

// Returns the set's next code from a random place, or that place if the set has no more.
fn random_code(set: [u32], edit rng: random.Rng) -> Size {
  start = rng.below(32 * set.size + 1)
  sets.first_from(set, start) else start
}
