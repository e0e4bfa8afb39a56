// Models that take zero as missing, through the commands.
import server/scenarios
import ./main { answer_of, model_with, sparse, verdict_on, with_tool }
import ./trainer { stump }

test "a model that takes zero as missing is accepted, and scores zero as it does null"
    with scenarios {
  with_tool(() => {
    expect verdict_on(sparse) == "m: accepted: 3 trees; increasing: income; nothing decreasing\n"
    rows = "[[40000,0,0],[40000,null,null],[40000,-0.0,0.0],[40000,-100,2.5],[40000,-99,3],"
      + "[0,1,1],[40000,-1,-1]]"
    expect answer_of(sparse, rows) == `{"scores":[612,612,612,611,622,521,621]}`
    expect answer_of(sparse, "[[40000,0,0]]") == `{"scores":[612]}`
  })
}

test "zero is the trainer's range, with both of its ends" with scenarios {
  trees = [
    stump("5", 4, 1.0, 2.0),
    stump("-5", 6, 10.0, 20.0),
    stump("1.0000000180025095e-35", 4, 100.0, 200.0),
  ]
  rows = "[[1.0000000180025095e-35],[-1.0000000180025095e-35],[1e-300],"
    + "[1.0000000180025096e-35],[-1.0000000180025096e-35],[null]]"
  expected = `{"scores":[212,212,212,221,121,212]}`
  with_tool(() => {
    expect answer_of(trainer.Model { constraints: [0], trees }.file(), rows) == expected

    // A model that has a categorical feature reads its numbers another way.
    file = trainer.Model { constraints: [0, 0], trees, categorical: [1] }.file()
    expect verdict_on(file).contains("categorical by code")
    expect answer_of(file, rows.replace("],", ",0],").replace("]]", ",0]]")) == expected
  })
}

test "at a feature's other splits, 0 is still an ordinary number" with scenarios {
  splits = [
    trainer.Split { feature: 0, threshold: "5", decision_type: 4, left: -1, right: 1 },
    trainer.Split { feature: 0, threshold: "3", decision_type: 8, left: -2, right: -3 },
  ]

  trees = [
    trainer.Tree { splits, leaves: [1.0, 2.0, 3.0] },
    stump("-5", 10, 10.0, 20.0),
    stump("-5", 2, 100.0, 200.0),
  ]
  with_tool(() => {
    expect answer_of(trainer.Model { constraints: [0], trees }.file(), "[[0],[null],[1],[6],[-5]]")
      == `{"scores":[222,213,221,223,111]}`
  })
}

test "a declared feature may take zero as missing, if zero stays in order" with scenarios {
  splits = [
    trainer.Split { feature: 0, threshold: "30000", decision_type: 6, left: 1, right: 2 },
    trainer.Split { feature: 1, threshold: "5000", decision_type: 6, left: -1, right: -2 },
    trainer.Split { feature: 1, threshold: "5000", decision_type: 6, left: -3, right: -4 },
  ]

  tree = trainer.Tree { splits, leaves: [520.0, 480.0, 640.0, 590.5] }
  file = trainer.Model { constraints: [1, -1], trees: [tree] }.file()
  with_tool(() => {
    expect answer_of(file, "[[0,0],[null,null],[30000,5001],[30001,0],[30001,5001]]")
      == `{"scores":[520,520,480,640,590.5]}`
  })
}

test "0 is still a code, and a categorical feature can't take zero as missing" with scenarios {
  file = model_with([
    "num_leaves=4\nnum_cat=1\nsplit_feature=1 0 0\nthreshold=0 50 -50\ndecision_type={each(5, 9)} 4 6",
    "left_child=1 -1 -3\nright_child=2 -2 -4\nleaf_value=1 2 3 4\ncat_boundaries=0 1\ncat_threshold=1",
  ]).replace("constraints=1 0", "constraints=0 0")

  with_tool(() => {
    expect answer_of(file, "[[0,0],[7,0],[0,null],[7,1]]") == `{"scores":[2.5,1.5,3.5,4.5]}`
    expect answer_of(file, `[["0",0]]`) == `{"error":"row 0, feature 0 (income): not a number"}`
    for features in ["1 1 0", "1 0 1"] {
      expect verdict_on(file.replace("split_feature=1 0 0", "split_feature={features}"))
        == "m: refused: feature 1 (region) is categorical, but has a numeric split\n"
    }
  })
}
