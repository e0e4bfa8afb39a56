// The commands and their exit codes, and the helpers for each subject's tests of them. Those run
// the real main and the real library, on a simulated machine.
import json
import random
import server/scenarios { CommandResult, becomes_true, run_command, start_command }
import ./sketches
import ./trainer { stump }

pub const credit: Str = embed "../examples/credit.txt"
pub const unfair: Str = embed "../examples/unfair.txt"
pub const regions: Str = embed "../examples/regions.txt"
pub const premium: Str = embed "../examples/premium.txt"
pub const sparse: Str = embed "../examples/sparse.txt"

pub const credit_verdict = "credit.txt: accepted: 2 trees; increasing: income; decreasing: debt\n"
pub const unfair_reason = "tree 1, split 1, feature 0 (income): raising it above 90000 can lower the tree's output from 4 to 3.5"

pub fn with_tool(scene: fn()) {
  scenarios.run(
    main,
    autostart: false,
    files: [("credit.txt", credit), ("unfair.txt", unfair)],
    scene,
  )
}

// What `check` prints for one model.
pub fn verdict_on(file: Str) -> Text {
  scenarios.write_file("m", file)
  run_command("check m").stdout
}

// What a server of one model answers to a batch.
pub fn answer_of(file: Str, rows: Str) -> Text {
  scenarios.write_file("m", file)
  result = run_command("serve m", input: `{"model":"m","rows":` + rows + "}")
  expect result.exit_code == 0
  result.stdout.trim_suffix("\n")
}

pub fn request_for(model: Str, rows: List<List<F64?>>) -> Text {
  "\{\"model\":\"{model}\",\"rows\":{json.encode(rows)}}\n"
}

pub fn scores_in(answer: Str) -> List<F64> { json.parse(answer).at("scores").decode<List<F64>>() }

// A model of income and region, whose second tree has these lines.
pub fn model_with(tree: [Str]) -> Text {
  regions.cut_text("Tree=0").0
    + "Tree=0\nnum_leaves=1\nleaf_value=0.5\nTree=1\n{tree.join("\n")}\nend of trees\n"
}

// The file with `line` in place of its line of labels.
pub fn with_labels(file: Str, line: Str) -> Text { file.cut_text("pandas_categorical:").0 + line }

test "check gives each model's verdict, and exits with 1 if any is refused" with scenarios {
  with_tool(() => {
    expect run_command("check credit.txt") == CommandResult { stdout: credit_verdict }
    expect run_command("check unfair.txt credit.txt") == CommandResult {
      exit_code: 1,
      stdout: "unfair.txt: refused: {unfair_reason}\n{credit_verdict}",
    }
  })
}

test "verdicts on a decreasing feature, a damaged file and a model with no constraints"
    with scenarios {
  with_tool(() => {
    expect verdict_on(credit.replace("720 640", "720 730"))
      == "m: refused: tree 0, split 1, feature 1 (debt): lowering it to 15000 or below can lower the tree's output from 730 to 720\n"
    expect verdict_on("") == "m: refused: the file isn't a LightGBM text model\n"
    expect verdict_on(unfair.replace("1 -1 0", "0 0 0").replace("1,-1,0", ""))
      == "m: accepted: 2 trees; nothing increasing; nothing decreasing\n"
    expect not verdict_on(credit.replace("income", "\u{1b}[2J")).has(0x1b)
  })
}

test "a refusal doesn't blame a value at which the output rises" with scenarios {
  // Above 10 the output is 5. At 10 it's 9, and it only falls to 0 at 5 or below.
  low: sketches.Sketch = :fork(sketches.Test { feature: 0, threshold: 5.0 }, :leaf(0.0), :leaf(9.0))
  tree: sketches.Sketch = :fork(sketches.Test { feature: 0, threshold: 10.0 }, low, :leaf(5.0))
  with_tool(() => {
    expect verdict_on(sketches.model_file([-1, 0, 0], [tree]))
      == "m: refused: tree 0, split 0, feature 0 (a): lowering it to 10 or below can lower the tree's output from 5 to 0\n"
  })
}

test "a constraint that's added at the end of a file isn't passed over" with scenarios {
  declared = "monotone_constraints=1 -1 0\n"
  unconstrained = unfair.replace(declared, "").replace("1,-1,0", "")
  with_tool(() => {
    expect verdict_on(unconstrained + declared)
      == "m: refused: monotone_constraints is outside the header\n"
  })
}

test "a missing file or a wrong command line exits with 2" with scenarios {
  with_tool(() => {
    expect run_command("check x")
      == CommandResult { exit_code: 2, stderr: "scorer: \"x\": no such file or folder\n" }
    expect run_command("check").exit_code == 2
  })
}

test "serve scores each row of a batch, where null is a missing feature" with scenarios {
  with_tool(() => {
    expect answer_of(credit, "[[30000,0,22],[95000,null,40]]") == `{"scores":[567.5,661.25]}`
    expect answer_of(credit, "[]") == `{"scores":[]}`
  })
}

test "a refused model is never used" with scenarios {
  with_tool(() => {
    request = `{"model":"unfair.txt","rows":[[1,2,3]]}`
    expect run_command("serve credit.txt unfair.txt", input: request) == CommandResult {
      stdout: "\{\"error\":\"unfair.txt was refused: {unfair_reason}\"}\n",
      stderr: "{credit_verdict}unfair.txt: refused: {unfair_reason}\n",
    }

    expect run_command("serve unfair.txt", input: request) == CommandResult {
      exit_code: 1,
      stderr: "unfair.txt: refused: {unfair_reason}\nscorer: there's no model to serve\n",
    }
  })
}

test "a batch with a bad row gets an error and no scores" with scenarios {
  with_tool(() => {
    expect answer_of(credit, "[[1,2,3],[1,2],[1,2,3,4]]")
      == `{"error":"row 1 has 2 features, but the model takes 3"}`
    for cell in [`"Infinity"`, `"NaN"`, "1e999", `"22"`, "true", "[3]"] {
      expect answer_of(credit, "[[1,2,3],[1,{cell},{cell}],[1]]")
        == `{"error":"row 1, feature 1 (debt): not a number"}`
    }
  })
}

test "a line that's malformed, or names no model of the server's, gets an error" with scenarios {
  malformed = ["", "[", `{"model":"credit.txt"}`, `{"model":"credit.txt","rows":[[1,2,[3,]]]}`]
  input = request_for("x", []) + malformed.join("\n") + "\n"
  with_tool(() => {
    result = run_command("serve credit.txt unfair.txt", input)
    answers = result.stdout.lines()
    expect result.exit_code == 0 and answers.size == 1 + malformed.size
    expect answers[0] == `{"error":"there's no model x"}`
    expect answers[1..].all(line => line.starts_with(`{"error":"bad request: `))
  })
}

test "each line is answered before the next is sent, even after a bad one" with scenarios {
  with_tool(() => {
    server = start_command("serve credit.txt")
    server.type_text("?\n")
    expect becomes_true(1s, () => server.stdout().starts_with(`{"error"`))
    server.type_text(`{"model":"credit.txt","rows":[[30000,0,22]]}` + "\n")
    expect becomes_true(1s, () => server.stdout().ends_with(`{"scores":[567.5]}` + "\n"))
  })
}

// Whether no value is lower than the one for the same row at the level before. The rows have to be
// in the order of `sketches.all_rows`.
fn never_falls(values: [F64], level_count: Size) -> Bool {
  stride = values.size / level_count
  every at in stride..values.size { values[at - stride] <= values[at] }
}

// Serves the trees with feature 0 increasing. They have to be refused if any of them falls, and
// otherwise give each row its plain score, which never falls.
fn expect_no_served_fall(trees: [sketches.Sketch], categorical: [Int], levels: [F64]) {
  rows = sketches.all_rows(categorical, levels).filter(row => row[0] is not none)
  scenarios.write_file("m", sketches.model_file([1, 0, 0], trees))
  result = run_command("serve m", input: request_for("m", rows))
  if trees.all(tree => never_falls(rows.map(row => tree.value(row)), levels.size)) {
    scores = scores_in(result.stdout)
    expect scores == rows.map(row => sketches.score(trees, row))
    expect never_falls(scores, levels.size)
  } else {
    expect result.exit_code == 1
      and result.stdout == ""
      and result.stderr.starts_with("m: refused: tree")
  }
}

test "a served score is the plain one, and never falls as an increasing feature rises" (seed: u32)
    with scenarios {
  var rng = random.new(seed)
  trees = List.filled_by(2, _ => sketches.random_tree(edit rng, 3))
  with_tool(() => expect_no_served_fall(trees, [], sketches.levels))
}

test "whatever a row's categories, its score is the plain one, and never falls" (seed: u32)
    with scenarios {
  var rng = random.new(seed)
  trees = List.filled_by(2, _ => sketches.random_tree(edit rng, 3, [1, 2]))
  with_tool(() => expect_no_served_fall(trees, [1, 2], sketches.levels))
}

test "no served score falls as an increasing feature rises through zero" (seed: u32)
    with scenarios {
  var rng = random.new(seed)
  tree = sketches.random_tree(edit rng, 2).with_zero_splits(edit rng)
  with_tool(() => expect_no_served_fall([tree], [], sketches.fine_levels))
}

test "a trainer's models are each served with their own scores, in a batch or row by row" (
  seed: u32,
) with scenarios {
  var rng = random.new(seed), input = "", expected = List<List<F64>>()
  zero_as_missing = each(false, true)
  trained = [
    ("a", trainer.random_model(edit rng)),
    ("b", trainer.random_model(edit rng, zero_as_missing)),
  ]
  for (name, model) in trained {
    rows = model.random_rows(edit rng, 20)
    for batch in [rows] + rows.map(row => List.filled(1, row)) {
      input.add(request_for(name, batch))
      expected.push(batch.map(row => model.score(row)))
    }
  }

  with_tool(() => {
    for (name, model) in trained { scenarios.write_file(name, model.file()) }
    result = run_command("serve a unfair.txt b", input)
    expect result.stdout.lines().map(answer => scores_in(answer)) == expected
  })
}

test "a refusal numbers a split as the trainer did, and gives its tiny threshold in full"
    with scenarios {
  // Split 2 is the root's left child, so a walk from the left would meet it second.
  splits = [
    trainer.Split { feature: 1, threshold: "1.5", decision_type: 2, left: 2, right: 1 },
    trainer.Split { feature: 0, threshold: "1.5", decision_type: 8, left: -2, right: -3 },
    trainer.Split {
      feature: 0,
      threshold: "1.0000000180025095e-35",
      decision_type: 0,
      left: -1,
      right: -4,
    },
  ]

  tree = trainer.Tree { splits, leaves: [0.25, 1.0, 2.0, 0.125] }
  with_tool(() => {
    expect verdict_on(trainer.Model { constraints: [1, 0], trees: [tree] }.file())
      == "m: refused: tree 0, split 2, feature 0 (Column_0): raising it above 1.0000000180025095e-35 can lower the tree's output from 0.25 to 0.125\n"
  })
}

test "the first bad row is reported, for its width or else its lowest bad feature" with scenarios {
  with_tool(() => {
    for (rows, error) in [
      ("[[1,1],[1,1.5]]", "row 1, feature 1 (region): not a code"),
      ("[[1,-1]]", "row 0, feature 1 (region): not a code"),
      (`[[1,"north"]]`, "row 0, feature 1 (region): not a code"),
      (`[[1,"NaN"]]`, "row 0, feature 1 (region): not a code"),
      ("[[1,true]]", "row 0, feature 1 (region): not a code"),
      (`[["high",-1]]`, "row 0, feature 0 (income): not a number"),
      ("[[1,0.5],[1]]", "row 0, feature 1 (region): not a code"),
      (`[["high"],[1,0.5]]`, "row 0 has 1 feature, but the model takes 2"),
    ] {
      expect answer_of(regions, rows) == "\{\"error\":\"{error}\"}"
    }
  })
}

test "a model that takes zero as missing is accepted, and scores zero as it does null"
    with scenarios {
  with_tool(() => {
    expect verdict_on(sparse) == "m: accepted: 3 trees; increasing: income; nothing decreasing\n"
    rows = "[[40000,0,0],[40000,null,null],[40000,-0.0,0.0],[40000,-100,2.5],[40000,-99,3],"
      + "[0,1,1],[40000,-1,-1]]"
    expect answer_of(sparse, rows) == `{"scores":[612,612,612,611,622,521,621]}`
    expect answer_of(sparse, "[[40000,0,0]]") == `{"scores":[612]}`
  })
}

test "zero is the trainer's range, with both of its ends" with scenarios {
  trees = [
    stump("5", 4, 1.0, 2.0),
    stump("-5", 6, 10.0, 20.0),
    stump("1.0000000180025095e-35", 4, 100.0, 200.0),
  ]
  rows = "[[1.0000000180025095e-35],[-1.0000000180025095e-35],[1e-300],"
    + "[1.0000000180025096e-35],[-1.0000000180025096e-35],[null]]"
  expected = `{"scores":[212,212,212,221,121,212]}`
  with_tool(() => {
    expect answer_of(trainer.Model { constraints: [0], trees }.file(), rows) == expected

    // A model that has a categorical feature reads its numbers another way.
    file = trainer.Model { constraints: [0, 0], trees, categorical: [1] }.file()
    expect verdict_on(file).contains("categorical by code")
    expect answer_of(file, rows.replace("],", ",0],").replace("]]", ",0]]")) == expected
  })
}

test "at a feature's other splits, 0 is still an ordinary number" with scenarios {
  splits = [
    trainer.Split { feature: 0, threshold: "5", decision_type: 4, left: -1, right: 1 },
    trainer.Split { feature: 0, threshold: "3", decision_type: 8, left: -2, right: -3 },
  ]

  trees = [
    trainer.Tree { splits, leaves: [1.0, 2.0, 3.0] },
    stump("-5", 10, 10.0, 20.0),
    stump("-5", 2, 100.0, 200.0),
  ]
  with_tool(() => {
    expect answer_of(trainer.Model { constraints: [0], trees }.file(), "[[0],[null],[1],[6],[-5]]")
      == `{"scores":[222,213,221,223,111]}`
  })
}

test "a declared feature may take zero as missing, if zero stays in order" with scenarios {
  splits = [
    trainer.Split { feature: 0, threshold: "30000", decision_type: 6, left: 1, right: 2 },
    trainer.Split { feature: 1, threshold: "5000", decision_type: 6, left: -1, right: -2 },
    trainer.Split { feature: 1, threshold: "5000", decision_type: 6, left: -3, right: -4 },
  ]

  tree = trainer.Tree { splits, leaves: [520.0, 480.0, 640.0, 590.5] }
  file = trainer.Model { constraints: [1, -1], trees: [tree] }.file()
  with_tool(() => {
    expect answer_of(file, "[[0,0],[null,null],[30000,5001],[30001,0],[30001,5001]]")
      == `{"scores":[520,520,480,640,590.5]}`
  })
}

test "a refusal says whether a fall is across the threshold, to zero or from zero" with scenarios {
  with_tool(() => {
    for (sign, tree, change) in [
      (1, stump("50000", 6, 8.0, 2.0), "raising it above 50000"),
      (1, stump("50000", 4, 2.0, 8.0), "raising it from zero"),
      (1, stump("-100", 6, 2.0, 8.0), "raising it to zero"),
      (-1, stump("50000", 6, 2.0, 8.0), "lowering it to 50000 or below"),
      (-1, stump("50000", 4, 8.0, 2.0), "lowering it to zero"),
      (-1, stump("-100", 6, 8.0, 2.0), "lowering it from zero"),
    ] {
      expect verdict_on(trainer.Model { constraints: [sign], trees: [tree] }.file())
        == "m: refused: tree 0, split 0, feature 0 (Column_0): {change} can lower the tree's output from 8 to 2\n"
    }
  })
}

test "0 is still a code, and a categorical feature can't take zero as missing" with scenarios {
  file = model_with([
    "num_leaves=4\nnum_cat=1\nsplit_feature=1 0 0\nthreshold=0 50 -50\ndecision_type={each(5, 9)} 4 6",
    "left_child=1 -1 -3\nright_child=2 -2 -4\nleaf_value=1 2 3 4\ncat_boundaries=0 1\ncat_threshold=1",
  ]).replace("constraints=1 0", "constraints=0 0")

  with_tool(() => {
    expect answer_of(file, "[[0,0],[7,0],[0,null],[7,1]]") == `{"scores":[2.5,1.5,3.5,4.5]}`
    expect answer_of(file, `[["0",0]]`) == `{"error":"row 0, feature 0 (income): not a number"}`
    for features in ["1 1 0", "1 0 1"] {
      expect verdict_on(file.replace("split_feature=1 0 0", "split_feature={features}"))
        == "m: refused: feature 1 (region) is categorical, but has a numeric split\n"
    }
  })
}

test "a decision type above 11 is refused" with scenarios {
  with_tool(() => {
    expect verdict_on(
      trainer.Model { constraints: [1], trees: [stump("50000", 12, 1.0, 2.0)] }.file()
    ) == "m: refused: tree 0: split 0: decision_type can't be 12\n"
  })
}

test "a tab in a feature's name is replaced in a verdict, and escaped in an answer" with scenarios {
  file = trainer.Model { constraints: [1, 0], trees: [stump("50000", 8, 2.0, 8.0)] }.file()
    .replace("Column_0", "in\tcome")
  with_tool(() => {
    expect verdict_on(file)
      == "m: accepted: 1 tree; increasing: in\u{fffd}come; nothing decreasing\n"
    expect verdict_on(file.replace("leaf_value=2 8", "leaf_value=8 2"))
      == "m: refused: tree 0, split 0, feature 0 (in\u{fffd}come): raising it above 50000 can lower the tree's output from 8 to 2\n"
    expect answer_of(file, "[[50000,30],[50001,30]]") == `{"scores":[2,8]}`
    expect answer_of(file, `[["x",30]]`) == `{"error":"row 0, feature 0 (in\tcome): not a number"}`
  })
}

test "a list or an object is a wrong cell like any other" with scenarios {
  numeric = trainer.Model { constraints: [1, 0], trees: [stump("50000", 8, 2.0, 8.0)] }.file()
    .replace("Column_0 Column_1", "income age")
  by_code = with_labels(premium, "pandas_categorical:null")
  with_tool(() => {
    for (file, rows, error) in [
      (numeric, "[[[1],2]]", "row 0, feature 0 (income): not a number"),
      (numeric, `[[1,2],[1,{"years":2}]]`, "row 1, feature 1 (age): not a number"),
      (numeric, `[["x",[]]]`, "row 0, feature 0 (income): not a number"),
      (numeric, "[[[1]]]", "row 0 has 1 feature, but the model takes 2"),
      (premium, `[[["north"],0,10,true]]`, "row 0, feature 0 (region): not a label"),
      (premium, `[["north",{},[10],true]]`, "row 0, feature 1 (claims): not a number"),
      (by_code, "[[0,0,[[1]],1]]", "row 0, feature 2 (group): not a code"),
    ] {
      expect answer_of(file, rows) == "\{\"error\":\"{error}\"}"
    }
  })
}

fn random_json(edit rng: random.Rng, depth: Int) -> Text {
  if depth > 0 and rng.chance(0.5) { return random_list_or_object(edit rng, depth - 1) }
  values = ["null", "true", "1", "1e999", `"north"`, `"]}"`]
  values[rng.below(values.size)]
}

fn random_list_or_object(edit rng: random.Rng, depth: Int) -> Text {
  items = List.filled_by(rng.below(3), _ => random_json(edit rng, depth))
  if rng.chance(0.5) { return "[{items.join(",")}]" }
  members = List.filled_by(items.size, at => "\"{at}\":{items[at]}")
  "\{{members.join(",")}}"
}

test "any list or object gets the answer that a wrong string would, in any batch" (seed: u32)
    with scenarios {
  var rng = random.new(seed)
  (file, width) = each((credit, 3), (regions, 2), (premium, 4))
  cells = ["null", "null", "null", "1", "true", "?", "?"]
  rows = List.filled_by(1 + rng.below(3), _ => {
    size = if rng.chance(0.2) { rng.below(6) } else { width }
    "[{List.filled_by(size, _ => cells[rng.below(cells.size)]).join(",")}]"
  })

  batch = "[{rows.join(",")}]"
  nested = random_list_or_object(edit rng, 4)
  wrong = if rng.chance(0.2) { "[".repeat(9000) + nested + "]".repeat(9000) } else { nested }
  with_tool(() => {
    expect answer_of(file, batch.replace("?", wrong))
      == answer_of(file, batch.replace("?", `"wrong"`))
  })
}
