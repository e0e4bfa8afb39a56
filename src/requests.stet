// The server's protocol, in which a line of JSON asks for a batch and another answers it.
import json { Json }
import system
import ./batches { BadRow, can_read_batch, can_score_batch, read_rows }
import ./columns { Cell }
import ./models { Model }
import ./retries { LibraryDown }
import ./trouble { Trouble }
import ./verdicts { Verdict }

data Request<T> { model: Text, rows: List<List<T?>> }

Request<T: Json> is Json

// This is written as {"scores":[…]} or {"error":"…"}.
type Answer = scores(List<F64>) | error(Text)

Answer is Json

// A request's rows as numbers, with the accepted model that it names.
data Batch { name: Text, model: read Model, rows: List<List<F64?>> }

// Why a line gives no batch.
data Rejection { reason: Text }

// Sends one answer to a line: the scores of its rows, or why there are none. Then it fails with
// Trouble if the library has lost the model.
pub fn answer<E>(verdicts: Map<Text, Verdict>, line: [u8], send: fn(Text) fails E) {
  claim reply.calls.size == 1

  // Scores are for the rows that were sent, and come from the accepted model that was named.
  claim before reply(sent, _) {
    if sent is :scores(scores) {
      (json.decode_strict<Request<F64>>(line) returns floats
          and verdicts.get(floats.model) is some(:accepted(numeric))
          and numeric.is_numeric()
          and numeric.has_scored(floats.rows, scores))
        or (json.decode_strict<Request<Cell>>(line) returns request
          and verdicts.get(request.model) is some(:accepted(model))
          and read_rows(model.columns, request.rows) returns rows
          and model.has_scored(rows, scores))
    }
  }

  // Good rows for an accepted model get scores, unless the library fails.
  claim before reply(sent, _) {
    if json.decode_strict<Request<F64>>(line) returns request
        and verdicts.get(request.model) is some(:accepted(model))
        and model.is_numeric()
        and can_score_batch(request.rows, model.width()) {
      sent is :scores(_) or Model.score failed LibraryDown(_)
    }
  }

  claim before reply(sent, _) {
    if batch_of_floats(verdicts, line) is none
        and json.decode_strict<Request<Cell>>(line) returns request
        and verdicts.get(request.model) is some(:accepted(model))
        and can_read_batch(model.columns, request.rows) {
      sent is :scores(_) or Model.score failed LibraryDown(_)
    }
  }

  Batch { name, model, rows } = read_batch(verdicts, line) catch rejection {
    return reply(:error(rejection.reason), send)
  }

  scores = model.score(rows) catch e {
    match e {
      BadRow(problem) => reply(:error(problem.explain(model.forest, model.columns)), send)
      LibraryDown(_) => {
        reply(:error("the tree library failed"), send)
        if model.is_lost() { fail Trouble { message: explain_loss(name) } }
      }
    }

    return
  }

  reply(:scores(scores), send)
}

fn reply<E>(sent: Answer, send: fn(Text) fails E) { send(json.encode(sent)) }

fn explain_loss(name: Str) -> LogLine {
  system.unquoted_line(
    "{name} is lost: the tree library can't be started again with it. "
      + "The program's folder may have been replaced, moved or deleted."
  )
}

// Decodes a line, and finds the model that it names.
fn read_batch(verdicts: Map<Text, Verdict>, line: [u8]) -> Batch {
  // Floats are read several times faster than Cells, and are all that a numeric model needs.
  batch_of_floats(verdicts, line) else batch_of_cells(verdicts, line)
}

// Returns none unless the line has only floats, for an accepted model with no categorical feature.
fn batch_of_floats(verdicts: Map<Text, Verdict>, line: [u8]) -> Batch? {
  request = json.decode_strict<Request<F64>>(line) catch _ { return none }
  some(:accepted(model)) = verdicts.get(request.model) else return none
  if not model.is_numeric() { return none }
  Batch { name: request.model, model, rows: request.rows }
}

fn batch_of_cells(verdicts: Map<Text, Verdict>, line: [u8]) -> Batch {
  request = json.decode_strict<Request<Cell>>(line) catch e {
    fail Rejection { reason: "bad request: {e}" }
  }

  name = request.model
  model = accepted_model(verdicts, name)
  rows = read_rows(model.columns, request.rows) catch problem {
    fail Rejection { reason: problem.explain(model.forest, model.columns) }
  }

  Batch { name, model, rows }
}

fn accepted_model(verdicts: Map<Text, Verdict>, name: Str) -> read Model {
  match verdicts.get(name) {
    some(:accepted(model)) => model
    some(:refused(reason)) => fail Rejection { reason: "{name} was refused: {reason}" }
    some(:library_failed) => fail Rejection {
      reason: "{name} wasn't loaded: the tree library failed",
    }
    none => fail Rejection { reason: "there's no model {name}" }
  }
}
