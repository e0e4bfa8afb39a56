// What a server answers to each line, and to lines that are wrong.
import random
import server/scenarios { becomes_true, run_command, start_command }
import ./main {
  answer_of, credit, premium, regions, request_for, unfair_reason, with_labels, with_tool,
}
import ./trainer { stump }

test "serve scores each row of a batch, where null is a missing feature" with scenarios {
  with_tool(() => {
    expect answer_of(credit, "[[30000,0,22],[95000,null,40]]") == `{"scores":[567.5,661.25]}`
    expect answer_of(credit, "[]") == `{"scores":[]}`
  })
}

test "each line is answered before the next is sent, even after a bad one" with scenarios {
  with_tool(() => {
    server = start_command("serve credit.txt")
    server.type_text("?\n")
    expect becomes_true(1s, () => server.stdout().starts_with(`{"error"`))
    server.type_text(`{"model":"credit.txt","rows":[[30000,0,22]]}` + "\n")
    expect becomes_true(1s, () => server.stdout().ends_with(`{"scores":[567.5]}` + "\n"))
  })
}

test "a line that's malformed, or names no model of the server's, gets an error" with scenarios {
  malformed = ["", "[", `{"model":"credit.txt"}`, `{"model":"credit.txt","rows":[[1,2,[3,]]]}`]
  input = request_for("x", []) + malformed.join("\n") + "\n"
  with_tool(() => {
    result = run_command("serve credit.txt unfair.txt", input)
    answers = result.stdout.lines()
    expect result.exit_code == 0 and answers.size == 1 + malformed.size
    expect answers[0] == `{"error":"there's no model x"}`
    expect answers[1..].all(line => line.starts_with(`{"error":"bad request: `))
  })
}

test "a model is known by its path as given, and its refusal comes before a bad row"
    with scenarios {
  input = request_for("./credit.txt", [[1.0, 2.0, 3.0]])
    + `{"model":"unfair.txt","rows":[["x"]]}`
    + "\n{request_for("credit.txt", [])}{request_for("bare", [[7.0], [none]])}"
  with_tool(() => {
    scenarios.write_file("bare", trainer.Model { constraints: [0], trees: [] }.file())
    result = run_command("serve credit.txt unfair.txt bare credit.txt", input)
    expect result.exit_code == 0 and result.stderr.lines().size == 3
    expect result.stdout.lines() == [
      `{"error":"there's no model ./credit.txt"}`,
      "\{\"error\":\"unfair.txt was refused: {unfair_reason}\"}",
      `{"scores":[]}`,
      `{"scores":[0,0]}`,
    ]
  })
}

test "a batch with a bad row gets an error and no scores" with scenarios {
  with_tool(() => {
    expect answer_of(credit, "[[1,2,3],[1,2],[1,2,3,4]]")
      == `{"error":"row 1 has 2 features, but the model takes 3"}`
    for cell in [`"Infinity"`, `"NaN"`, "1e999", `"22"`, "true", "[3]"] {
      expect answer_of(credit, "[[1,2,3],[1,{cell},{cell}],[1]]")
        == `{"error":"row 1, feature 1 (debt): not a number"}`
    }
  })
}

test "the first bad row is reported, for its width or else its lowest bad feature" with scenarios {
  with_tool(() => {
    for (rows, error) in [
      ("[[1,1],[1,1.5]]", "row 1, feature 1 (region): not a code"),
      ("[[1,-1]]", "row 0, feature 1 (region): not a code"),
      (`[[1,"north"]]`, "row 0, feature 1 (region): not a code"),
      (`[[1,"NaN"]]`, "row 0, feature 1 (region): not a code"),
      ("[[1,true]]", "row 0, feature 1 (region): not a code"),
      (`[["high",-1]]`, "row 0, feature 0 (income): not a number"),
      ("[[1,0.5],[1]]", "row 0, feature 1 (region): not a code"),
      (`[["high"],[1,0.5]]`, "row 0 has 1 feature, but the model takes 2"),
    ] {
      expect answer_of(regions, rows) == "\{\"error\":\"{error}\"}"
    }
  })
}

test "numbers get the same answers whether or not the model has a categorical feature"
    with scenarios {
  trees = [stump("50000", 8, 2.0, 8.0)]
  file = trainer.Model { constraints: [1, 0, 0], trees, categorical: each([], [2]) }.file()
  with_tool(() => {
    for (rows, error) in [
      ("[[1,2,1],[1,1e999,1],[1]]", "row 1, feature 1 (Column_1): not a number"),
      ("[[1,2,1],[1,2],[1e999,2,1]]", "row 1 has 2 features, but the model takes 3"),
      (`[["NaN","Infinity",1]]`, "row 0, feature 0 (Column_0): not a number"),
      ("[[]]", "row 0 has 0 features, but the model takes 3"),
    ] {
      expect answer_of(file, rows) == "\{\"error\":\"{error}\"}"
    }

    expect answer_of(file, "[[5e4,2,1],[50000.00000000001,null,null]]") == `{"scores":[2,8]}`
  })
}

test "a list or an object is a wrong cell like any other" with scenarios {
  numeric = trainer.Model { constraints: [1, 0], trees: [stump("50000", 8, 2.0, 8.0)] }.file()
    .replace("Column_0 Column_1", "income age")
  by_code = with_labels(premium, "pandas_categorical:null")
  with_tool(() => {
    for (file, rows, error) in [
      (numeric, "[[[1],2]]", "row 0, feature 0 (income): not a number"),
      (numeric, `[[1,2],[1,{"years":2}]]`, "row 1, feature 1 (age): not a number"),
      (numeric, `[["x",[]]]`, "row 0, feature 0 (income): not a number"),
      (numeric, "[[[1]]]", "row 0 has 1 feature, but the model takes 2"),
      (premium, `[[["north"],0,10,true]]`, "row 0, feature 0 (region): not a label"),
      (premium, `[["north",{},[10],true]]`, "row 0, feature 1 (claims): not a number"),
      (by_code, "[[0,0,[[1]],1]]", "row 0, feature 2 (group): not a code"),
    ] {
      expect answer_of(file, rows) == "\{\"error\":\"{error}\"}"
    }
  })
}

fn random_json(edit rng: random.Rng, depth: Int) -> Text {
  if depth > 0 and rng.chance(0.5) { return random_list_or_object(edit rng, depth - 1) }
  values = ["null", "true", "1", "1e999", `"north"`, `"]}"`]
  values[rng.below(values.size)]
}

fn random_list_or_object(edit rng: random.Rng, depth: Int) -> Text {
  items = List.filled_by(rng.below(3), _ => random_json(edit rng, depth))
  if rng.chance(0.5) { return "[{items.join(",")}]" }
  members = List.filled_by(items.size, at => "\"{at}\":{items[at]}")
  "\{{members.join(",")}}"
}

test "any list or object gets the answer that a wrong string would, in any batch" (seed: u32)
    with scenarios {
  var rng = random.new(seed)
  (file, width) = each((credit, 3), (regions, 2), (premium, 4))
  cells = ["null", "null", "null", "1", "true", "?", "?"]
  rows = List.filled_by(1 + rng.below(3), _ => {
    size = if rng.chance(0.2) { rng.below(6) } else { width }
    "[{List.filled_by(size, _ => cells[rng.below(cells.size)]).join(",")}]"
  })

  batch = "[{rows.join(",")}]"
  nested = random_list_or_object(edit rng, 4)
  wrong = if rng.chance(0.2) { "[".repeat(9000) + nested + "]".repeat(9000) } else { nested }
  with_tool(() => {
    expect answer_of(file, batch.replace("?", wrong))
      == answer_of(file, batch.replace("?", `"wrong"`))
  })
}
