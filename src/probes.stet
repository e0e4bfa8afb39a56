// Rows for trying out the library's scoring on a model, before that model is served.
import random
import ./forest { Forest, Tree }
import ./sets

// Walking a row in Stet takes several times as long as it does in the library.
const row_count = 32

// Each feature is left out of one row in this many by turns, and of about as many more by chance,
// so that any two are sometimes missing together.
const missing_period = 8

// Each feature is missing, on one of its thresholds or codes, or just above one, since that's where
// two ways of walking a tree would disagree. So is either end of the range of zeros, at a split
// that takes them as missing. A model always gets the same rows.
pub fn rows_for(model: Forest) -> List<List<F64?>> {
  require model.is_well_formed()

  used = splits_by_feature(model)
  var rng = random.new(0)
  List.filled_by(row_count, number => {
    var row: List<F64?> = List.filled(model.features.size, none)
    for feature, places in used {
      if feature % missing_period == number % missing_period { continue }
      if rng.below(missing_period) == 0 { continue }
      place = places[rng.below(places.size)]
      row[feature] = random_value(model.trees[place.tree], place.node, edit rng)
    }

    row
  })
}

data Place { tree: Size, node: Size }

// A feature that no split uses has no entry, so no time goes into choosing its values.
fn splits_by_feature(model: Forest) -> Map<Size, List<Place>> {
  var used = Map<Size, List<Place>>()
  for number, tree in model.trees {
    for at, node in tree.nodes {
      :split(split) = node else continue
      used.get_or_insert(split.feature, []).push(Place { tree: number, node: at })
    }
  }

  used
}

// Returns a value for the feature of the split `at`.
fn random_value(tree: Tree, at: Size, edit rng: random.Rng) -> F64 {
  :split(split) = tree.nodes[at] else panic("only splits are listed")
  is_on = rng.chance(0.5)
  match split.test {
    :at_most(_, _, true) if rng.chance(0.5) => random_end_of_zeros(edit rng, is_on)
    :at_most(threshold, _, _) => {
      value = if is_on { threshold } else { threshold.nextafter(F64.infinity()) }

      // A threshold may be infinite, and then this is as near to it as a cell can be.
      value.clamp(-F64.max_value(), F64.max_value())
    }
    :in_set(set) => F64(random_code(tree.sets[set], edit rng) + if is_on { 0 } else { 1 })
  }
}

// Returns the lowest or highest zero, or else the number just beyond it.
fn random_end_of_zeros(edit rng: random.Rng, is_on: Bool) -> F64 {
  size = if is_on { forest.zero_limit } else { forest.zero_limit.nextafter(1.0) }
  if rng.chance(0.5) { size } else { -size }
}

// Returns the set's next code from a random place, or that place if the set has no more.
fn random_code(set: [u32], edit rng: random.Rng) -> Size {
  start = rng.below(32 * set.size + 1)
  sets.first_from(set, start) else start
}
