// Loads and scores models, which only exist once they've passed the check. Only this module may
// call the library.
part score_proofs

import reopen
import tasks
import ./batches { BadRow, can_score_batch, can_score_row, cells_of }
import ./columns { BadLabels, Column, are_columns_of, columns_for }
import ./forest { Forest, value_from }
import ./library { Ensemble, Library }
import ./misuse
import ./monotone
import ./retries { LibraryDown, despite_crashes, max_attempts, try_once }
import ./trial_rows
import ./violations { Violation }

pub type Model {
  ensemble: Ensemble,
  pub readonly forest: Forest,
  pub readonly columns: List<Column>,
}
  // There's no such thing as a Model that breaks a declared constraint.
  claim forest.is_monotone(@forest)
  claim @forest.is_well_formed() and @columns.size == @forest.features.size

  // This is spelled out, so that it doesn't rest on what `is_well_formed` tests.
  claim every tree in @forest.trees {
    every node in tree.nodes {
      if node is :split(split) { split.feature < @forest.features.size }
    }
  }

pub data Refusal { reason: Text }

// The library's scores aren't those of the trees that it reported.
pub data WrongScores {}

// Fails with a Refusal if the file is malformed, or its model breaks a constraint. Only main's own
// task may call this.
pub fn Model.load(file: [u8]) -> Model {
  // The ensemble that will be asked for scores is this file's, and its trees are the checked ones.
  claim if succeeds {
    any Library.open(opened) returned :ok(ensemble) {
      opened == file and ensemble == result.ensemble
    }
  }

  claim if succeeds {
    any Library.forest(ensemble) returned :ok(found) {
      ensemble == result.ensemble and identical(found, result.forest)
    }
  }

  claim if succeeds { are_columns_of(result.forest, result.columns) }

  // A file that the library could read is only refused for a real fall, a misused categorical
  // feature or its labels, which the reason describes. A numeric model has no labels to refuse.
  claim if fails Refusal(refusal) {
    Library.forest returned :failed(_)
      or any Library.forest(_) returned :ok(found) {
        (any violation: Violation {
          violation.is_real(found) and refusal.reason == violation.explain(found)
        })
          or (any wrong: misuse.Misuse {
            wrong.is_first_in(found) and refusal.reason == wrong.explain(found)
          })
          or any problem: BadLabels {
            not found.is_numeric() and refusal.reason == problem.explain(found)
          }
      }
  }

  // `after_crash` has to run in main's own task, where a crash would end the program. So the file
  // is first tried on an ensemble that's thrown away.
  despite_crashes(() => { _discarded = open(file) })

  // After a crash, the ensemble is opened again from these same bytes. Were the library given a
  // path instead, it could find a model there that was never checked.
  ensemble = reopen.after_crash(() => open(file))
  found = despite_crashes(() => read_forest(ensemble))
  if misuse.find_in(found) is some(wrong) { fail Refusal { reason: wrong.explain(found) } }
  columns = columns_for(found) catch problem { fail Refusal { reason: problem.explain(found) } }
  monotone.verify(found) catch violation { fail Refusal { reason: violation.explain(found) } }
  model = Model { ensemble, forest: found, columns }
  model.check_trial_rows()
  model
}

// The proofs assume that the library scores by the trees that it reported. Walking them again for
// every row would make serving several times slower, so this only compares a few rows, once.
fn Model.check_trial_rows(self) {
  rows = trial_rows.rows_for(@forest)
  scores = @score(rows) catch BadRow(_) { panic("a trial row can be scored") }
  if scores != rows.map(row => trial_rows.expected_score(@forest, row)) { fail WrongScores {} }
}

fn open(file: [u8]) -> Ensemble {
  :ok(opened) = Ensemble.open(file) else fail LibraryDown {}
  opened
}

fn read_forest(ensemble: Ensemble) -> Forest {
  match ensemble.forest() {
    :ok(found) => found
    :failed(e) => fail Refusal { reason: e.message }
    :timed_out | :canceled | :malformed => fail LibraryDown {}
  }
}

pub fn Model.width(self) -> Size { @forest.features.size }

// Whether every feature is numeric, so that a caller's numbers can be scored as they are.
pub fn Model.is_numeric(self) -> Bool {
  claim result == every feature in @forest.features { not feature.is_categorical }

  @forest.is_numeric()
}

// The score that the checked trees give a row by itself.
spec fn Model.score_of(self, row: [F64?]) -> F64 { forest.score(@forest.trees, cells_of(row)) }

// Whether there's a score for each row. If the library did its part, each is that row's own score
// by the checked trees, whatever else is in the batch.
pub spec fn Model.has_scored(self, rows: [List<F64?>], scores: [F64]) -> Bool {
  scores.size == rows.size
    and if library.scored_by(@ensemble, @forest) {
      every number, row in rows { identical(scores[number], @score_of(row)) }
    }
}

// Returns a score for each row, in which none is a missing feature.
pub fn Model.score(self, rows: [List<F64?>]) -> List<F64> {
  claim if succeeds {
    can_score_batch(rows, @width()) and @has_scored(rows, result)
  }

  claim if fails BadRow(_) { not can_score_batch(rows, @width()) }
  claim if fails LibraryDown(_) { can_score_batch(rows, @width()) }
  claim Library.predict.calls.size <= max_attempts

  // A batch is only given up on if each try was stopped, or the library gave an answer with no
  // scores.
  claim if fails LibraryDown(_) {
    (try_once<List<F64>> returned none and try_once<List<F64>> never returned some(_))
      or any Library.predict returned answer { answer is not :ok(_) }
  }

  cells = batches.flatten(rows, @width())
  despite_crashes(() => {
    :ok(scores) = @ensemble.predict(cells, rows.size) else fail LibraryDown {}
    scores
  })
}

// Whether the library keeps failing even on an empty batch, so that no caller's rows are to blame.
// After a crash it's started again from the program's folder, which may no longer hold it. The
// pauses let a brief trouble pass.
pub fn Model.is_lost(self) -> Bool {
  for pause in [0s, 100ms, 1s] {
    _ = tasks.sleep(pause)
    _ = @score([]) catch _ { continue }
    return false
  }

  true
}
