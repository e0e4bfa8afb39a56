// Served scores, compared with those of the tests' own scorers.
import random
import server/scenarios { run_command }
import ./main { request_for, scores_in, with_tool }
import ./sketches
import ./trainer

test "a trainer's models are each served with their own scores, in a batch or row by row" (
  seed: u32,
) with scenarios {
  var rng = random.new(seed), input = "", expected = List<List<F64>>()
  zero_as_missing = each(false, true)
  trained = [
    ("a", trainer.random_model(edit rng)),
    ("b", trainer.random_model(edit rng, zero_as_missing)),
  ]
  for (name, model) in trained {
    rows = model.random_rows(edit rng, 20)
    for batch in [rows] + rows.map(row => List.filled(1, row)) {
      input.add(request_for(name, batch))
      expected.push(batch.map(row => model.score(row)))
    }
  }

  with_tool(() => {
    for (name, model) in trained { scenarios.write_file(name, model.file()) }
    result = run_command("serve a unfair.txt b", input)
    expect result.stdout.lines().map(answer => scores_in(answer)) == expected
  })
}

// Whether no value is lower than the one for the same row at the level before. The rows have to be
// in the order of `sketches.all_rows`.
fn never_falls(values: [F64], level_count: Size) -> Bool {
  stride = values.size / level_count
  every at in stride..values.size { values[at - stride] <= values[at] }
}

// Serves the trees with feature 0 increasing. They have to be refused if any of them falls, and
// otherwise give each row its plain score, which never falls.
fn expect_no_served_fall(trees: [sketches.Sketch], categorical: [Int], levels: [F64]) {
  rows = sketches.all_rows(categorical, levels).filter(row => row[0] is not none)
  scenarios.write_file("m", sketches.model_file([1, 0, 0], trees))
  result = run_command("serve m", input: request_for("m", rows))
  if trees.all(tree => never_falls(rows.map(row => tree.value(row)), levels.size)) {
    scores = scores_in(result.stdout)
    expect scores == rows.map(row => sketches.score(trees, row))
    expect never_falls(scores, levels.size)
  } else {
    expect result.exit_code == 1
      and result.stdout == ""
      and result.stderr.starts_with("m: refused: tree")
  }
}

test "a served score is the plain one, and never falls as an increasing feature rises" (seed: u32)
    with scenarios {
  var rng = random.new(seed)
  trees = List.filled_by(2, _ => sketches.random_tree(edit rng, 3))
  with_tool(() => expect_no_served_fall(trees, [], sketches.levels))
}

test "whatever a row's categories, its score is the plain one, and never falls" (seed: u32)
    with scenarios {
  var rng = random.new(seed)
  trees = List.filled_by(2, _ => sketches.random_tree(edit rng, 3, [1, 2]))
  with_tool(() => expect_no_served_fall(trees, [1, 2], sketches.levels))
}

test "no served score falls as an increasing feature rises through zero" (seed: u32)
    with scenarios {
  var rng = random.new(seed)
  tree = sketches.random_tree(edit rng, 2).with_zero_splits(edit rng)
  with_tool(() => expect_no_served_fall([tree], [], sketches.fine_levels))
}
