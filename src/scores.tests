// Served scores, compared with those of the tests' own scorers.
import random
import server/scenarios { run_command }
import ./main { answer_of, request_for, scores_in, with_tool }
import ./sketches
import ./trainer { stump }

test "null goes the default way, or as 0 does at a split that never saw one" with scenarios {
  trees = [
    stump("5", 0, 1.0, 2.0),
    stump("-5", 2, 10.0, 20.0),
    stump("5", 8, 100.0, 200.0),
    stump("-5", 10, 1000.0, 2000.0),
  ]

  file = trainer.Model { constraints: [1], trees }.file()
  with_tool(() => {
    expect answer_of(file, "[[null],[0],[-5],[5],[5.000000000000001]]")
      == `{"scores":[1221,2121,1111,2121,2222]}`
    expect answer_of(file, "[[null]]") == `{"scores":[1221]}`
  })
}

test "leaves are added in the order of their trees" with scenarios {
  trees = [0.1, 0.2, 0.3].map(leaf => trainer.Tree { splits: [], leaves: [leaf] })
  with_tool(() => {
    expect answer_of(trainer.Model { constraints: [1], trees }.file(), "[[1],[null]]")
      == `{"scores":[0.6000000000000001,0.6000000000000001]}`
  })
}

test "a trainer's models are each served with their own scores, in a batch or row by row" (
  seed: u32,
) with scenarios {
  var rng = random.new(seed), input = "", expected = List<List<F64>>()
  zero_as_missing = each(false, true)
  trained = [
    ("a", trainer.random_model(edit rng)),
    ("b", trainer.random_model(edit rng, zero_as_missing)),
  ]
  for (name, model) in trained {
    rows = model.random_rows(edit rng, 20)
    for batch in [rows] + rows.map(row => List.filled(1, row)) {
      input.add(request_for(name, batch))
      expected.push(batch.map(row => model.score(row)))
    }
  }

  with_tool(() => {
    for (name, model) in trained { scenarios.write_file(name, model.file()) }
    result = run_command("serve a unfair.txt b", input)
    expect result.stdout.lines().map(answer => scores_in(answer)) == expected
  })
}

// Whether no value is lower than the one for the same row at the level before. The rows have to be
// in the order of `sketches.all_rows`.
fn never_falls(values: [F64], level_count: Size) -> Bool {
  stride = values.size / level_count
  every at in stride..values.size { values[at - stride] <= values[at] }
}

// Serves the trees with feature 0 increasing. They have to be refused if any of them falls, and
// otherwise give each row its plain score, which never falls.
fn expect_no_served_fall(trees: [sketches.Sketch], categorical: [Int], levels: [F64]) {
  rows = sketches.all_rows(categorical, levels).filter(row => row[0] is not none)
  scenarios.write_file("m", sketches.model_file([1, 0, 0], trees))
  result = run_command("serve m", input: request_for("m", rows))
  if trees.all(tree => never_falls(rows.map(row => tree.value(row)), levels.size)) {
    scores = scores_in(result.stdout)
    expect scores == rows.map(row => sketches.score(trees, row))
    expect never_falls(scores, levels.size)
  } else {
    expect result.exit_code == 1
      and result.stdout == ""
      and result.stderr.starts_with("m: refused: tree")
  }
}

test "a served score is the plain one, and never falls as an increasing feature rises" (seed: u32)
    with scenarios {
  var rng = random.new(seed)
  trees = List.filled_by(2, _ => sketches.random_tree(edit rng, 3))
  with_tool(() => expect_no_served_fall(trees, [], sketches.levels))
}

test "whatever a row's categories, its score is the plain one, and never falls" (seed: u32)
    with scenarios {
  var rng = random.new(seed)
  trees = List.filled_by(2, _ => sketches.random_tree(edit rng, 3, [1, 2]))
  with_tool(() => expect_no_served_fall(trees, [1, 2], sketches.levels))
}

test "no served score falls as an increasing feature rises through zero" (seed: u32)
    with scenarios {
  var rng = random.new(seed)
  tree = sketches.random_tree(edit rng, 2).with_zero_splits(edit rng)
  with_tool(() => expect_no_served_fall([tree], [], sketches.fine_levels))
}
