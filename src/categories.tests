// Categorical features through the commands. labels.tests has those that are served by label.
import server/scenarios
import ./main { answer_of, model_with, regions, unfair, verdict_on, with_tool }

test "a model with no labels is served by code" with scenarios {
  with_tool(() => {
    expect verdict_on(regions)
      == "m: accepted: 2 trees; increasing: income; nothing decreasing; categorical by code: region\n"
    rows = "[[30000,0],[30000,1],[50000,31],[50000,32],[50000,33],[50000,64],[50000,65],"
      + "[50000,4294967297],[null,null],[null,1.0],[50000,1e999]]"
    expect answer_of(regions, rows)
      == `{"scores":[302.5,500.25,600.25,450.25,602.5,449,450.25,450.25,450.25,500.25,450.25]}`
    expect answer_of(regions, "[[50000,33]]") == `{"scores":[602.5]}`
    expect answer_of(regions, "[[1,2]]") == `{"scores":[300.25]}`
  })
}

test "a categorical feature can't have a constraint or a numeric split" with scenarios {
  constrained = regions.replace("=1 0\n", "=1 {each(1, -1)}\n")
  with_tool(() => {
    expect verdict_on(constrained)
      == "m: refused: feature 1 (region) is categorical, but has a constraint\n"

    // This one is only categorical by a split in the other tree.
    mixed = regions.replace("-1:0:1:2:31:32:33:64", "[0:3]").replace("=11 10 8", "=10 10 8")
    expect verdict_on(mixed)
      == "m: refused: feature 1 (region) is categorical, but has a numeric split\n"
  })
}

test "the lowest misused feature is named, for its constraint first, and before any fall"
    with scenarios {
  both = unfair.replace("[0:90000] [18:90]", "0:1 0:1")
  with_tool(() => {
    expect verdict_on(both) == "m: refused: feature 1 (debt) is categorical, but has a constraint\n"
    expect verdict_on(both.replace("1 -1 0", "1 0 1").replace("1,-1,0", ""))
      == "m: refused: feature 1 (debt) is categorical, but has a numeric split\n"
  })
}

test "a fall is refused exactly when one region takes both rows to its leaves" with scenarios {
  apart = model_with([
    "num_leaves=6\nnum_cat=4\nsplit_feature=0 1 1 1 1\nthreshold=50000 0 1 2 3",
    "decision_type=10 9 9 9 9\nleft_child=1 3 -2 -3 -5\nright_child=2 -1 4 -4 -6",
    "leaf_value=1 9 8 5 6 2\ncat_boundaries=0 2 3 4 6\ncat_threshold=6 256 12 12 2 256",
  ])

  hidden = model_with([
    "num_leaves=6\nnum_cat=3\nsplit_feature=1 1 1 0 0\nthreshold=0 1 2 50000 50000",
    "decision_type=9 9 9 10 10\nleft_child=1 3 4 -3 -5\nright_child=2 -1 -2 -4 -6",
    "leaf_value=4 3 9 1 7 2\ncat_boundaries=0 1 3 4\ncat_threshold=6 8 256 2",
  ])

  rest = model_with([
    "num_leaves=4\nnum_cat=2\nsplit_feature=0 1 1\nthreshold=50000 0 1",
    "decision_type=10 9 9\nleft_child=1 -1 -3\nright_child=2 -2 -4",
    "leaf_value=1 5 2 4\ncat_boundaries=0 2 4\ncat_threshold=15 256 15 256",
  ])

  accepted =
    "m: accepted: 2 trees; increasing: income; nothing decreasing; categorical by code: region\n"
  refused = "m: refused: tree 1, split 0, feature 0 (income): raising it above 50000 can lower the tree's output"
  with_tool(() => {
    expect verdict_on(apart) == accepted
    expect verdict_on(hidden) == accepted
    expect verdict_on(apart.replace("256 12 12", "256 8 12")) == "{refused} from 8 to 2\n"
    expect verdict_on(rest) == "{refused} from 5 to 4\n"
  })
}
