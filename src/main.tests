// The commands and their exit codes, and the helpers for each subject's tests of them. Those run
// the real main and the real library, on a simulated machine.
import json
import random
import server/scenarios { CommandResult, becomes_true, run_command, start_command }
import ./sketches
import ./trainer { stump }

pub const credit: Str = embed "../examples/credit.txt"
pub const unfair: Str = embed "../examples/unfair.txt"
pub const regions: Str = embed "../examples/regions.txt"
pub const premium: Str = embed "../examples/premium.txt"
pub const sparse: Str = embed "../examples/sparse.txt"

pub const credit_verdict = "credit.txt: accepted: 2 trees; increasing: income; decreasing: debt\n"
pub const unfair_reason = "tree 1, split 1, feature 0 (income): raising it above 90000 can lower the tree's output from 4 to 3.5"

pub fn with_tool(scene: fn()) {
  scenarios.run(
    main,
    autostart: false,
    files: [("credit.txt", credit), ("unfair.txt", unfair)],
    scene,
  )
}

// What `check` prints for one model.
pub fn verdict_on(file: Str) -> Text {
  scenarios.write_file("m", file)
  run_command("check m").stdout
}

// What a server of one model answers to a batch.
pub fn answer_of(file: Str, rows: Str) -> Text {
  scenarios.write_file("m", file)
  result = run_command("serve m", input: `{"model":"m","rows":` + rows + "}")
  expect result.exit_code == 0
  result.stdout.trim_suffix("\n")
}

pub fn request_for(model: Str, rows: List<List<F64?>>) -> Text {
  "\{\"model\":\"{model}\",\"rows\":{json.encode(rows)}}\n"
}

pub fn scores_in(answer: Str) -> List<F64> { json.parse(answer).at("scores").decode<List<F64>>() }

// A model of income and region, whose second tree has these lines.
pub fn model_with(tree: [Str]) -> Text {
  regions.cut_text("Tree=0").0
    + "Tree=0\nnum_leaves=1\nleaf_value=0.5\nTree=1\n{tree.join("\n")}\nend of trees\n"
}

// The file with `line` in place of its line of labels.
pub fn with_labels(file: Str, line: Str) -> Text { file.cut_text("pandas_categorical:").0 + line }

test "check gives each model's verdict, and exits with 1 if any is refused" with scenarios {
  with_tool(() => {
    expect run_command("check credit.txt") == CommandResult { stdout: credit_verdict }
    expect run_command("check unfair.txt credit.txt") == CommandResult {
      exit_code: 1,
      stdout: "unfair.txt: refused: {unfair_reason}\n{credit_verdict}",
    }
  })
}

test "a missing file or a wrong command line exits with 2" with scenarios {
  with_tool(() => {
    expect run_command("check x")
      == CommandResult { exit_code: 2, stderr: "scorer: \"x\": no such file or folder\n" }
    expect run_command("check").exit_code == 2
  })
}

test "serve scores each row of a batch, where null is a missing feature" with scenarios {
  with_tool(() => {
    expect answer_of(credit, "[[30000,0,22],[95000,null,40]]") == `{"scores":[567.5,661.25]}`
    expect answer_of(credit, "[]") == `{"scores":[]}`
  })
}

test "a refused model is never used" with scenarios {
  with_tool(() => {
    request = `{"model":"unfair.txt","rows":[[1,2,3]]}`
    expect run_command("serve credit.txt unfair.txt", input: request) == CommandResult {
      stdout: "\{\"error\":\"unfair.txt was refused: {unfair_reason}\"}\n",
      stderr: "{credit_verdict}unfair.txt: refused: {unfair_reason}\n",
    }

    expect run_command("serve unfair.txt", input: request) == CommandResult {
      exit_code: 1,
      stderr: "unfair.txt: refused: {unfair_reason}\nscorer: there's no model to serve\n",
    }
  })
}

test "a batch with a bad row gets an error and no scores" with scenarios {
  with_tool(() => {
    expect answer_of(credit, "[[1,2,3],[1,2],[1,2,3,4]]")
      == `{"error":"row 1 has 2 features, but the model takes 3"}`
    for cell in [`"Infinity"`, `"NaN"`, "1e999", `"22"`, "true", "[3]"] {
      expect answer_of(credit, "[[1,2,3],[1,{cell},{cell}],[1]]")
        == `{"error":"row 1, feature 1 (debt): not a number"}`
    }
  })
}

test "a line that's malformed, or names no model of the server's, gets an error" with scenarios {
  malformed = ["", "[", `{"model":"credit.txt"}`, `{"model":"credit.txt","rows":[[1,2,[3,]]]}`]
  input = request_for("x", []) + malformed.join("\n") + "\n"
  with_tool(() => {
    result = run_command("serve credit.txt unfair.txt", input)
    answers = result.stdout.lines()
    expect result.exit_code == 0 and answers.size == 1 + malformed.size
    expect answers[0] == `{"error":"there's no model x"}`
    expect answers[1..].all(line => line.starts_with(`{"error":"bad request: `))
  })
}

test "each line is answered before the next is sent, even after a bad one" with scenarios {
  with_tool(() => {
    server = start_command("serve credit.txt")
    server.type_text("?\n")
    expect becomes_true(1s, () => server.stdout().starts_with(`{"error"`))
    server.type_text(`{"model":"credit.txt","rows":[[30000,0,22]]}` + "\n")
    expect becomes_true(1s, () => server.stdout().ends_with(`{"scores":[567.5]}` + "\n"))
  })
}

// Whether no value is lower than the one for the same row at the level before. The rows have to be
// in the order of `sketches.all_rows`.
fn never_falls(values: [F64], level_count: Size) -> Bool {
  stride = values.size / level_count
  every at in stride..values.size { values[at - stride] <= values[at] }
}

// Serves the trees with feature 0 increasing. They have to be refused if any of them falls, and
// otherwise give each row its plain score, which never falls.
fn expect_no_served_fall(trees: [sketches.Sketch], categorical: [Int], levels: [F64]) {
  rows = sketches.all_rows(categorical, levels).filter(row => row[0] is not none)
  scenarios.write_file("m", sketches.model_file([1, 0, 0], trees))
  result = run_command("serve m", input: request_for("m", rows))
  if trees.all(tree => never_falls(rows.map(row => tree.value(row)), levels.size)) {
    scores = scores_in(result.stdout)
    expect scores == rows.map(row => sketches.score(trees, row))
    expect never_falls(scores, levels.size)
  } else {
    expect result.exit_code == 1
      and result.stdout == ""
      and result.stderr.starts_with("m: refused: tree")
  }
}

test "a served score is the plain one, and never falls as an increasing feature rises" (seed: u32)
    with scenarios {
  var rng = random.new(seed)
  trees = List.filled_by(2, _ => sketches.random_tree(edit rng, 3))
  with_tool(() => expect_no_served_fall(trees, [], sketches.levels))
}

test "whatever a row's categories, its score is the plain one, and never falls" (seed: u32)
    with scenarios {
  var rng = random.new(seed)
  trees = List.filled_by(2, _ => sketches.random_tree(edit rng, 3, [1, 2]))
  with_tool(() => expect_no_served_fall(trees, [1, 2], sketches.levels))
}

test "no served score falls as an increasing feature rises through zero" (seed: u32)
    with scenarios {
  var rng = random.new(seed)
  tree = sketches.random_tree(edit rng, 2).with_zero_splits(edit rng)
  with_tool(() => expect_no_served_fall([tree], [], sketches.fine_levels))
}

test "a trainer's models are each served with their own scores, in a batch or row by row" (
  seed: u32,
) with scenarios {
  var rng = random.new(seed), input = "", expected = List<List<F64>>()
  zero_as_missing = each(false, true)
  trained = [
    ("a", trainer.random_model(edit rng)),
    ("b", trainer.random_model(edit rng, zero_as_missing)),
  ]
  for (name, model) in trained {
    rows = model.random_rows(edit rng, 20)
    for batch in [rows] + rows.map(row => List.filled(1, row)) {
      input.add(request_for(name, batch))
      expected.push(batch.map(row => model.score(row)))
    }
  }

  with_tool(() => {
    for (name, model) in trained { scenarios.write_file(name, model.file()) }
    result = run_command("serve a unfair.txt b", input)
    expect result.stdout.lines().map(answer => scores_in(answer)) == expected
  })
}

test "the first bad row is reported, for its width or else its lowest bad feature" with scenarios {
  with_tool(() => {
    for (rows, error) in [
      ("[[1,1],[1,1.5]]", "row 1, feature 1 (region): not a code"),
      ("[[1,-1]]", "row 0, feature 1 (region): not a code"),
      (`[[1,"north"]]`, "row 0, feature 1 (region): not a code"),
      (`[[1,"NaN"]]`, "row 0, feature 1 (region): not a code"),
      ("[[1,true]]", "row 0, feature 1 (region): not a code"),
      (`[["high",-1]]`, "row 0, feature 0 (income): not a number"),
      ("[[1,0.5],[1]]", "row 0, feature 1 (region): not a code"),
      (`[["high"],[1,0.5]]`, "row 0 has 1 feature, but the model takes 2"),
    ] {
      expect answer_of(regions, rows) == "\{\"error\":\"{error}\"}"
    }
  })
}

test "a list or an object is a wrong cell like any other" with scenarios {
  numeric = trainer.Model { constraints: [1, 0], trees: [stump("50000", 8, 2.0, 8.0)] }.file()
    .replace("Column_0 Column_1", "income age")
  by_code = with_labels(premium, "pandas_categorical:null")
  with_tool(() => {
    for (file, rows, error) in [
      (numeric, "[[[1],2]]", "row 0, feature 0 (income): not a number"),
      (numeric, `[[1,2],[1,{"years":2}]]`, "row 1, feature 1 (age): not a number"),
      (numeric, `[["x",[]]]`, "row 0, feature 0 (income): not a number"),
      (numeric, "[[[1]]]", "row 0 has 1 feature, but the model takes 2"),
      (premium, `[[["north"],0,10,true]]`, "row 0, feature 0 (region): not a label"),
      (premium, `[["north",{},[10],true]]`, "row 0, feature 1 (claims): not a number"),
      (by_code, "[[0,0,[[1]],1]]", "row 0, feature 2 (group): not a code"),
    ] {
      expect answer_of(file, rows) == "\{\"error\":\"{error}\"}"
    }
  })
}

fn random_json(edit rng: random.Rng, depth: Int) -> Text {
  if depth > 0 and rng.chance(0.5) { return random_list_or_object(edit rng, depth - 1) }
  values = ["null", "true", "1", "1e999", `"north"`, `"]}"`]
  values[rng.below(values.size)]
}

fn random_list_or_object(edit rng: random.Rng, depth: Int) -> Text {
  items = List.filled_by(rng.below(3), _ => random_json(edit rng, depth))
  if rng.chance(0.5) { return "[{items.join(",")}]" }
  members = List.filled_by(items.size, at => "\"{at}\":{items[at]}")
  "\{{members.join(",")}}"
}

test "any list or object gets the answer that a wrong string would, in any batch" (seed: u32)
    with scenarios {
  var rng = random.new(seed)
  (file, width) = each((credit, 3), (regions, 2), (premium, 4))
  cells = ["null", "null", "null", "1", "true", "?", "?"]
  rows = List.filled_by(1 + rng.below(3), _ => {
    size = if rng.chance(0.2) { rng.below(6) } else { width }
    "[{List.filled_by(size, _ => cells[rng.below(cells.size)]).join(",")}]"
  })

  batch = "[{rows.join(",")}]"
  nested = random_list_or_object(edit rng, 4)
  wrong = if rng.chance(0.2) { "[".repeat(9000) + nested + "]".repeat(9000) } else { nested }
  with_tool(() => {
    expect answer_of(file, batch.replace("?", wrong))
      == answer_of(file, batch.replace("?", `"wrong"`))
  })
}
