// What a verdict says about a model.
import server/scenarios
import ./main { answer_of, credit, unfair, verdict_on, with_tool }
import ./sketches
import ./trainer { stump }

test "verdicts on a decreasing feature, a damaged file and a model with no constraints"
    with scenarios {
  with_tool(() => {
    expect verdict_on(credit.replace("720 640", "720 730"))
      == "m: refused: tree 0, split 1, feature 1 (debt): lowering it to 15000 or below can lower the tree's output from 730 to 720\n"
    expect verdict_on("") == "m: refused: the file isn't a LightGBM text model\n"
    expect verdict_on(unfair.replace("1 -1 0", "0 0 0").replace("1,-1,0", ""))
      == "m: accepted: 2 trees; nothing increasing; nothing decreasing\n"
    expect not verdict_on(credit.replace("income", "\u{1b}[2J")).has(0x1b)
  })
}

test "a tab in a feature's name is replaced in a verdict, and escaped in an answer" with scenarios {
  file = trainer.Model { constraints: [1, 0], trees: [stump("50000", 8, 2.0, 8.0)] }.file()
    .replace("Column_0", "in\tcome")
  with_tool(() => {
    expect verdict_on(file)
      == "m: accepted: 1 tree; increasing: in\u{fffd}come; nothing decreasing\n"
    expect verdict_on(file.replace("leaf_value=2 8", "leaf_value=8 2"))
      == "m: refused: tree 0, split 0, feature 0 (in\u{fffd}come): raising it above 50000 can lower the tree's output from 8 to 2\n"
    expect answer_of(file, "[[50000,30],[50001,30]]") == `{"scores":[2,8]}`
    expect answer_of(file, `[["x",30]]`) == `{"error":"row 0, feature 0 (in\tcome): not a number"}`
  })
}

test "a refusal doesn't blame a value at which the output rises" with scenarios {
  // Above 10 the output is 5. At 10 it's 9, and it only falls to 0 at 5 or below.
  low: sketches.Sketch = :fork(sketches.Test { feature: 0, threshold: 5.0 }, :leaf(0.0), :leaf(9.0))
  tree: sketches.Sketch = :fork(sketches.Test { feature: 0, threshold: 10.0 }, low, :leaf(5.0))
  with_tool(() => {
    expect verdict_on(sketches.model_file([-1, 0, 0], [tree]))
      == "m: refused: tree 0, split 0, feature 0 (a): lowering it to 10 or below can lower the tree's output from 5 to 0\n"
  })
}

test "a refusal numbers a split as the trainer did, and gives its tiny threshold in full"
    with scenarios {
  // Split 2 is the root's left child, so a walk from the left would meet it second.
  splits = [
    trainer.Split { feature: 1, threshold: "1.5", decision_type: 2, left: 2, right: 1 },
    trainer.Split { feature: 0, threshold: "1.5", decision_type: 8, left: -2, right: -3 },
    trainer.Split {
      feature: 0,
      threshold: "1.0000000180025095e-35",
      decision_type: 0,
      left: -1,
      right: -4,
    },
  ]

  tree = trainer.Tree { splits, leaves: [0.25, 1.0, 2.0, 0.125] }
  with_tool(() => {
    expect verdict_on(trainer.Model { constraints: [1, 0], trees: [tree] }.file())
      == "m: refused: tree 0, split 2, feature 0 (Column_0): raising it above 1.0000000180025095e-35 can lower the tree's output from 0.25 to 0.125\n"
  })
}

test "a refusal says whether a fall is across the threshold, to zero or from zero" with scenarios {
  with_tool(() => {
    for (sign, tree, change) in [
      (1, stump("50000", 6, 8.0, 2.0), "raising it above 50000"),
      (1, stump("50000", 4, 2.0, 8.0), "raising it from zero"),
      (1, stump("-100", 6, 2.0, 8.0), "raising it to zero"),
      (-1, stump("50000", 6, 2.0, 8.0), "lowering it to 50000 or below"),
      (-1, stump("5000", 8, 2.0, 8.0), "lowering it to 5000 or below"),
      (-1, stump("50000", 4, 8.0, 2.0), "lowering it to zero"),
      (-1, stump("-100", 6, 8.0, 2.0), "lowering it from zero"),
    ] {
      expect verdict_on(trainer.Model { constraints: [sign], trees: [tree] }.file())
        == "m: refused: tree 0, split 0, feature 0 (Column_0): {change} can lower the tree's output from 8 to 2\n"
    }
  })
}

test "a tree's fall is refused even if the next tree makes up for it" with scenarios {
  trees = [stump("100", 8, 8.0, 2.0), stump("100", 8, 0.0, 50.0)]
  with_tool(() => {
    expect verdict_on(trainer.Model { constraints: [1], trees }.file())
      == "m: refused: tree 0, split 0, feature 0 (Column_0): raising it above 100 can lower the tree's output from 8 to 2\n"
  })
}

test "a constraint that's added at the end of a file isn't passed over" with scenarios {
  declared = "monotone_constraints=1 -1 0\n"
  unconstrained = unfair.replace(declared, "").replace("1,-1,0", "")
  with_tool(() => {
    expect verdict_on(unconstrained + declared)
      == "m: refused: monotone_constraints is outside the header\n"
  })
}

test "a decision type above 11 is refused" with scenarios {
  with_tool(() => {
    expect verdict_on(
      trainer.Model { constraints: [1], trees: [stump("50000", 12, 1.0, 2.0)] }.file()
    ) == "m: refused: tree 0: split 0: decision_type can't be 12\n"
  })
}
