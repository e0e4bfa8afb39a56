// The server's protocol, in which a line of JSON asks for a batch and another answers it.
import json { Json }
import ./models { BadRow, LibraryDown, Model, Verdict }

data Request is Json { model: Text, rows: List<List<F64?>> }

// This is written as {"scores":[…]} or {"error":"…"}.
type Answer = scores(List<F64>) | error(Text)

Answer is Json

pub fn answer(verdicts: Map<Text, Verdict>, line: [u8]) -> Text {
  json.encode(respond(verdicts, line))
}

fn respond(verdicts: Map<Text, Verdict>, line: [u8]) -> Answer {
  // Scores are for the rows that were sent, and come from the accepted model that was named.
  claim if result is :scores(scores) {
    json.decode_strict<Request>(line) returns request
      and verdicts.get(request.model) is some(:accepted(model))
      and model.has_scored(request.rows, scores)
  }

  // Good rows for an accepted model get scores, unless the library fails.
  claim if json.decode_strict<Request>(line) returns request
      and verdicts.get(request.model) is some(:accepted(model))
      and model.takes(request.rows) {
    result is :scores(_) or Model.score failed LibraryDown(_)
  }

  request = json.decode_strict<Request>(line) catch e { return :error("bad request: {e}") }
  verdict = verdicts.get(request.model) else return :error("there's no model {request.model}")
  match verdict {
    :refused(reason) => :error("{request.model} was refused: {reason}")
    :library_failed => :error("{request.model} wasn't loaded: the tree library failed")
    :accepted(model) => {
      scores = model.score(request.rows) catch e {
        return match e {
          BadRow(problem) => :error(describe(problem))
          LibraryDown(_) => :error("the tree library failed")
        }
      }

      :scores(scores)
    }
  }
}

fn describe(problem: BadRow) -> Text {
  match problem {
    :wrong_width(row, size, width) =>
      "row {row} has {size.with_noun("feature", "features")}, but the model takes {width}"
    :not_finite(row) => "row {row} has a number that isn't finite"
  }
}
