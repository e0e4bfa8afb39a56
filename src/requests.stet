// The server's protocol, in which a line of JSON asks for a batch and another answers it.
import json { Json }
import ./batches { BadRow, can_read_batch, can_score_batch, read_rows }
import ./columns { Cell }
import ./models { Model }
import ./retries { LibraryDown }
import ./verdicts { Verdict }

data Request<T> { model: Text, rows: List<List<T?>> }

Request<T: Json> is Json

// This is written as {"scores":[…]} or {"error":"…"}.
type Answer = scores(List<F64>) | error(Text)

Answer is Json

// The library failed on a batch for this model.
data Unscored { model: Text }

// The library can't score anything by this model any more.
pub data Lost { model: Text }

// Sends one answer. If the library failed on the batch, it then finds out whether the model is
// Lost.
pub fn answer<E>(verdicts: Map<Text, Verdict>, line: [u8], send: fn(Text) fails E) {
  response = respond(verdicts, line) catch unscored {
    send(json.encode(Answer.error("the tree library failed")))
    :accepted(model) = verdicts[unscored.model] else panic("only an accepted model is scored")
    if model.is_lost() { fail Lost { model: unscored.model } }
    return
  }

  send(json.encode(response))
}

// Floats are read several times faster than Cells, and are all that a numeric model needs.
fn respond(verdicts: Map<Text, Verdict>, line: [u8]) -> Answer {
  // Scores are for the rows that were sent, and come from the accepted model that was named.
  claim if succeeds and result is :scores(scores) {
    (json.decode_strict<Request<F64>>(line) returns floats
        and verdicts.get(floats.model) is some(:accepted(numeric))
        and numeric.is_numeric()
        and numeric.has_scored(floats.rows, scores))
      or (json.decode_strict<Request<Cell>>(line) returns request
        and verdicts.get(request.model) is some(:accepted(model))
        and read_rows(model.columns, request.rows) returns rows
        and model.has_scored(rows, scores))
  }

  // Good rows for an accepted model get scores, unless the library fails.
  claim if json.decode_strict<Request<F64>>(line) returns request
      and verdicts.get(request.model) is some(:accepted(model))
      and model.is_numeric()
      and can_score_batch(request.rows, model.width()) {
    (succeeds and result is :scores(_)) or Model.score failed LibraryDown(_)
  }

  claim if numeric_request(verdicts, line) is none
      and json.decode_strict<Request<Cell>>(line) returns request
      and verdicts.get(request.model) is some(:accepted(model))
      and can_read_batch(model.columns, request.rows) {
    (succeeds and result is :scores(_)) or Model.score failed LibraryDown(_)
  }

  if numeric_request(verdicts, line) is some(request)
      and verdicts.get(request.model) is some(:accepted(model)) {
    return score(request.model, model, request.rows)
  }

  request = json.decode_strict<Request<Cell>>(line) catch e { return :error("bad request: {e}") }
  verdict = verdicts.get(request.model) else return :error("there's no model {request.model}")
  match verdict {
    :refused(reason) => :error("{request.model} was refused: {reason}")
    :library_failed => :error("{request.model} wasn't loaded: the tree library failed")
    :accepted(model) => {
      rows = read_rows(model.columns, request.rows) catch problem {
        return :error(problem.explain(model.forest, model.columns))
      }

      score(request.model, model, rows)
    }
  }
}

// Returns none unless the line has only floats, for an accepted model with no categorical feature.
fn numeric_request(verdicts: Map<Text, Verdict>, line: [u8]) -> Request<F64>? {
  request = json.decode_strict<Request<F64>>(line) catch _ { return none }
  some(:accepted(model)) = verdicts.get(request.model) else return none
  if model.is_numeric() { request } else { none }
}

fn score(name: Str, model: Model, rows: [List<F64?>]) -> Answer {
  scores = model.score(rows) catch e {
    match e {
      BadRow(problem) => return :error(problem.explain(model.forest, model.columns))
      LibraryDown(_) => fail Unscored { model: name }
    }
  }

  :scores(scores)
}
