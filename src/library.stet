// The Rust tree library in trees/, which runs in a process of its own. library.rs answers the port.
import glue
import ./forest { Forest }

// An ensemble that the library holds.
pub foreign type Ensemble

pub port Library {
  // Hands a model's file to the library, which only reads it when it's first used. The call that
  // makes a lasting ensemble can't be isolated from a crash, so it does as little as it can.
  Ensemble.open(file: [u8]) within forever -> Ensemble

  // Returns the ensemble's trees, or what's wrong with its file.
  Ensemble.forest(self) readonly within forever -> ok(Forest) | failed(glue.LibraryError)
    guarded claim if result is :ok(found) { found.is_well_formed() }

  // Scores the rows that lie end to end in `cells`, where NaN is a missing value.
  Ensemble.predict(self, cells: [F64], row_count: Size) readonly within forever -> List<F64>
    guarded claim if result is :ok(scores) {
      scores.size == row_count and scores.all(score => score.is_finite())
    }
}

// One of the rows that lie end to end in `cells`.
pub spec fn row_at(cells: [F64], width: Int, number: Int) -> [F64] {
  start = number * width
  if 0 <= start <= start + width <= cells.size { cells[start..start + width] } else { [] }
}

// Whether each score that `ensemble` has given so far is the one that `model` gives that row. The
// claims about served scores assume this of the Rust, and nothing else.
pub spec fn scored_by(ensemble: Ensemble, model: Forest) -> Bool {
  every Library.predict(asked, cells, _) returned answer {
    if asked == ensemble and answer is :ok(scores) {
      every number, score in scores {
        identical(score, forest.score(model.trees, row_at(cells, model.features.size, number)))
      }
    }
  }
}
