import random
import ./forest { Constraint, Feature, Node, Split }
import ./sketches
import ./trainer

const credit: [u8] = embed "../examples/credit.txt"
const regions: [u8] = embed "../examples/regions.txt"

fn opened(file: [u8]) -> Ensemble {
  :ok(ensemble) = Ensemble.open(file) else panic("the library didn't answer")
  ensemble
}

fn Ensemble.scores(self, cells: [F64]) -> List<F64> {
  :ok(scores) = @predict(cells, cells.size / sketches.width) else panic("the library didn't answer")
  scores
}

fn forest_in(file: [u8]) -> Forest {
  match opened(file).forest() {
    :ok(found) => found
    :failed(e) => fail e
    else => panic("the library didn't answer")
  }
}

// What the library says about an example once `before` is replaced by `after`.
fn complaint(before: Str, after: Str, file: [u8] = credit) -> Text {
  _ = forest_in(file.replace(before, after)) catch e { return e.message }
  "none"
}

test "a model's features and trees are read" {
  found = forest_in(credit)
  expect found.features == [
    Feature { name: "income", constraint: :increasing },
    Feature { name: "debt", constraint: :decreasing },
    Feature { name: "age", constraint: :free },
  ]
  expect found.trees.size == 2
  expect found.trees[0].nodes == [
    :split(Split { feature: 0, test: :at_most(40000.0, true, false), left: 2, right: 1 }),
    :split(Split { feature: 1, test: :at_most(15000.0, false, false), left: 3, right: 4 }),
    :leaf(580.0),
    :leaf(720.0),
    :leaf(640.0),
  ]
  expect forest_in(credit.replace("\n", "\r\n")) == found
}

// The nodes that the library should report for a trainer's tree.
fn nodes_of(tree: trainer.Tree) -> List<Node> {
  splits = tree.splits.map(split => Node.split(Split {
    feature: split.feature,
    test: :at_most(
      trainer.number(split.threshold),
      split.sends_left(none),
      split.takes_zero_as_missing(),
    ),
    left: position_of(split.left, tree),
    right: position_of(split.right, tree),
  }))

  splits + tree.leaves.map(value => Node.leaf(value))
}

fn position_of(child: Int, tree: trainer.Tree) -> Size {
  if child >= 0 { child } else { tree.splits.size - 1 - child }
}

// A refusal gives a split's position, so that has to be its number in the file.
test "a trainer's file is read exactly, and its splits keep their numbers" (seed: u32) {
  var rng = random.new(seed)
  model = trainer.random_model(edit rng, zero_as_missing: each(false, true))
  found = forest_in(model.file())
  expect found.trees.map(tree => tree.nodes) == model.trees.map(tree => nodes_of(tree))
  expect found.features.map(feature => feature.constraint)
    == model.constraints.map(sign => [Constraint.decreasing, :free, :increasing][sign + 1])
}

test "a split that was trained with no missing values defaults to the way that 0 goes" {
  (threshold, goes_left) = each(("25.5", true), ("0", true), ("-1", false))
  root = forest_in(credit.replace("25.5", threshold)).trees[1].nodes[0]
  expect root is :split(split)
    and split.test == :at_most(trainer.number(threshold), goes_left, false)
}

test "a split outside the declared width is refused" {
  expect complaint("split_feature=0 1", "split_feature=0 3")
    == "tree 0: split 1: feature 3 is outside the model's width of 3"
  expect complaint("split_feature=0 1", "split_feature=-1 1") == "tree 0: split_feature can't be -1"
}

test "numbers that can't be compared or added are refused" {
  expect complaint("21.25", each("nan", "inf", "1e999")) == "tree 1: leaf 2: its value isn't finite"
  expect complaint("25.5", "nan") == "tree 1: split 0: its threshold isn't a number"
  expect forest_in(
    credit.replace("580", "-1e308").replace("-12.5", "-1e308")
  ) fails glue.LibraryError { message: "the leaves are so large that a score could overflow" }
}

test "nodes that don't form a tree are refused" {
  child = each("0", "2", "-1", "-4", "-2147483648")
  expect complaint("right_child=1", "right_child={child}")
    == "tree 0: split 0: {child} can't be its child"
  expect complaint("num_leaves=3", "num_leaves=0") == "tree 0: num_leaves can't be 0"
  expect complaint("num_leaves=3", "num_leaves=99999999999")
    == "tree 0: leaf_value has 3 values, but needs 99999999999"
}

test "a file with a part missing is refused" {
  expect complaint("end of trees", "") == "the file stops before 'end of trees'"
  expect complaint("Tree=1", "Tree=2") == "expected Tree=1, but found Tree=2"
  expect complaint("tree\n", "") == "the file isn't a LightGBM text model"
}

test "a file is refused if it has lost a whole tree, or gained one" {
  with_sizes = "label_index=0\ntree_sizes="
  expect complaint("label_index=0", with_sizes + "171 175") == "none"
  expect complaint("label_index=0", with_sizes + "171 175 180")
    == "tree_sizes has 3 values, but needs 2"
  expect complaint("label_index=0", with_sizes + "171") == "tree_sizes has 1 values, but needs 2"
}

test "no declared constraint is overlooked" {
  declared = "monotone_constraints=1 -1 0"
  expect complaint(declared, "monotone_constraints=1 -1")
    == "monotone_constraints has 2 values, but needs 3"
  expect complaint(declared, "monotone_constraints=2 -1 0") == "monotone_constraints can't be 2"
  expect complaint(declared, "monotone=1 -1 0") == "monotone isn't supported"
  expect complaint(declared, "{declared}\n{declared}") == "monotone_constraints is given twice"
  expect complaint(declared, each("", "monotone_constraints=1 1 0"))
    == "monotone_constraints differs in the header and the parameters"
}

test "wherever a file declares its constraints, they're reported or the file is refused" (
  seed: u32,
) {
  var rng = random.new(seed)
  model = trainer.random_model(edit rng)
  file = model.file()
  declared = forest_in(file).features
  declaration = file.lines().first_where(line => line.starts_with("monotone_constraints="))
    else panic("the trainer declares them")

  var lines = file.lines().filter(line => not line.contains("monotone_constraints"))
  lines.insert(rng.below(lines.size + 1), declaration)
  found = forest_in(lines.join("\n")) catch _ { return }
  expect found.features == declared
}

test "kinds of model that would be scored wrongly are refused" {
  expect complaint("num_class=1", "num_class=3") == "a model with several outputs isn't supported"
  expect complaint("label_index=0", "average_output") == "average_output isn't supported"
  expect complaint("v4", "v2") == "only versions v3 and v4 are supported"
  expect complaint("is_linear=0", "is_linear=1") == "tree 0: linear leaves aren't supported"
  kind = each(12, 13, 14, 20, 255)
  expect complaint("=10 8", "={kind} 8") == "tree 0: split 0: decision_type can't be {kind}"
}

test "a damaged file is read or refused, and panics nothing" (position: u16, new_byte: u8?) {
  var file = copy each(credit, regions)
  at = Int(position) % file.size
  if new_byte is some(byte) { file[at] = byte } else { file.truncate(at) }
  found = forest_in(file) catch _ { return }
  expect found.is_well_formed()
}

test "a value on the threshold goes left, and a missing one goes the default way" {
  ensemble = opened(credit)
  expect ensemble.scores([40000.0, 0.0, 30.0, 40000.01, 0.0, 30.0]) == [584.0, 724.0]
  expect ensemble.scores([F64.nan(), 0.0, 30.0, 95000.0, F64.nan(), 30.0]) == [584.0, 661.25]
  expect ensemble.scores([]) == []
}

test "only types 4 and 6 take zero as missing, and only within the trainer's range" {
  kind = each(u8(0), 2, 4, 6, 8, 10)
  threshold = each("-5", "-1.0000000180025095e-35", "0", "1.0000000180025095e-35", "5", "inf")
  tree = trainer.stump(threshold, kind, 1.0, 2.0)
  ensemble = opened(trainer.Model { constraints: [0], trees: [tree] }.file())
  for (size, is_zero) in [
    (0.0, true),
    (5e-324, true),
    (1.0000000180025095e-35, true),
    (1.0000000180025096e-35, false),
    (5.0, false),
  ] {
    for cell in [size, -size] {
      goes_left = if is_zero and kind is 4 | 6 {
        kind == 6
      } else {
        cell <= trainer.number(threshold)
      }

      expect ensemble.predict([cell], 1) == :ok([if goes_left { 1.0 } else { 2.0 }])
    }
  }

  if kind is 4 | 6 {
    expect ensemble.predict([F64.nan()], 1) == ensemble.predict([0.0], 1)
  }
}

// The claims on served scores would say nothing if the real library couldn't meet their condition.
fn Ensemble.scores_as_assumed(self, found: Forest, cells: [F64]) -> List<F64> {
  tested claim scored_by(self, found)

  @scores(cells)
}

test "a batch scores as each row does alone, and as a plain walk of the trees does" (seed: u32) {
  var rng = random.new(seed), trees = List<sketches.Sketch>(), rows = List<List<F64?>>()
  categorical: List<Int> = each([], [1])

  // That's over two of the library's blocks.
  for _ in 0..5 { rows.append(sketches.all_rows(categorical)) }
  for _ in 0..rng.below(8) { trees.push(sketches.random_tree(edit rng, 5, categorical)) }
  if each(false, true) { trees = trees.map(tree => tree.with_zero_splits(edit rng)) }
  rng.shuffle(edit rows)
  rows.truncate(rng.below(rows.size + 1))

  file = sketches.model_file([0, 0, 0], trees)
  ensemble = opened(file)
  cells = rows.map(row => row.map(cell => cell else F64.nan()))
  batch = ensemble.scores_as_assumed(forest_in(file), cells.flat_map(row => row))
  expect batch == cells.flat_map(row => ensemble.scores(row))
  expect batch == rows.map(row => sketches.score(trees, row))
}

test "a categorical split sends its set's codes left, and all else right, whatever its flags" {
  ensemble = opened(regions.replace("decision_type=11", "decision_type={each(1, 3, 5, 7, 9, 11)}"))
  (code, score) = each(
    (0.0, 452.5),
    (1.0, 600.25),
    (31.0, 600.25),
    (32.0, 450.25),
    (33.0, 602.5),
    (64.0, 449.0),
    (96.0, 450.25),
    (4294967297.0, 450.25),
    (F64.max_value(), 450.25),
    (F64.nan(), 450.25),
  )

  expect ensemble.predict([50000.0, code], 1) == :ok([score])
}

fn categorical_in(file: [u8]) -> List<Text> {
  forest_in(file).features.filter(feature => feature.is_categorical).map(feature => feature.name)
}

test "a feature is categorical by its splits, or by its entry in feature_infos" {
  expect categorical_in(regions.replace("-1:0:1:2:31:32:33:64", "none")) == ["region"]
  expect categorical_in(credit.replace("[18:90]", each("-1:2:0", "7", "1:99999999999999999999")))
    == ["age"]
  expect categorical_in(credit.replace("[18:90]", each("none", "1:", "-", "1:2.5", "[1:2]"))) == []
}

test "malformed sets are refused" {
  set = each("1", "-1", "0.5", "inf", "4294967296")
  expect complaint("=0 40000", "={set} 40000", regions) == "tree 0: split 0: there's no set {set}"
  expect complaint("=10 8", "=10 9") == "tree 0: split 1: there's no set 15000"
  for (before, after, reason) in [
    ("num_cat=1", "num_cat=-1", "num_cat can't be -1"),
    ("num_cat=1", "num_cat=2", "cat_boundaries has 2 values, but needs 3"),
    ("num_cat=1", "", "cat_boundaries has 2 values, but needs 1"),
    ("cat_boundaries=0 2\n", "", "cat_boundaries has 0 values, but needs 2"),
    ("=0 2\n", "=1 2\n", "cat_boundaries has to start at 0, and never fall"),
    ("=0 2\n", "=0 3\n", "cat_threshold has 2 values, but needs 3"),
    ("=0 2\n", "=0 1\n", "cat_threshold has 2 values, but needs 1"),
    ("2147483650", "4294967296", "cat_threshold can't be 4294967296"),
    ("2147483650", "-1", "cat_threshold can't be -1"),
  ] {
    expect complaint(before, after, regions) == "tree 0: {reason}"
  }

  expect complaint("=0 2 5", "=0 6 5", regions)
    == "tree 1: cat_boundaries has to start at 0, and never fall"
}

test "a set may be empty, shared or unused" {
  expect complaint("=0 2 5", "=0 0 5", regions) == "none"
  expect complaint("threshold=0 1", "threshold=1 1", regions) == "none"
}

test "only a model that has a categorical feature is refused for the fields that describe them" {
  expect complaint("[0:250000] ", "", regions) == "feature_infos has 1 values, but needs 2"
  expect complaint("[0:250000] ", "") == "none"
  expect complaint("num_cat=0", "num_cat=1") == "none"
  expect complaint("num_cat=0", "num_cat=1", credit.replace("[18:90]", "0:1"))
    == "tree 0: cat_boundaries has 0 values, but needs 2"
}

// Ways to damage regions.txt, in the order in which they're refused: what's replaced, by what, and
// the reason that's given.
const faults: List<(Text, Text, Text)> = [
  ("end of trees", "", "the file stops before 'end of trees'"),
  ("label_index=0", "tree_sizes=100", "tree_sizes has 1 values, but needs 2"),
  ("pandas_categorical:null", "pandas_catego", "the file is cut short after its trees"),
  ("income=1", "monotone_constraints=1 1", "monotone_constraints is outside the header"),
  (": 1,0]", ": 1,-1]", "monotone_constraints differs in the header and the parameters"),
  ("feature=1 1", "feature=2 1", "tree 1: split 0: feature 2 is outside the model's width of 2"),
  (":33:64", ":33:64 none", "feature_infos has 3 values, but needs 2"),
  ("=0 2\n", "=1 2\n", "tree 0: cat_boundaries has to start at 0, and never fall"),
  ("threshold=0 1\n", "threshold=0 2\n", "tree 1: split 1: there's no set 2"),
  ("e307", "e308", "the leaves are so large that a score could overflow"),
]

test "a file with several faults is refused for the first in a fixed order" {
  first = each(0..faults.size)
  (before, after, reason) = faults[first]
  whole = regions.replace("=500 ", "=1e307 ").replace("=2.5 ", "=1e307 ")
  expect complaint(before, after, whole) == reason
  for (other, damaged, _) in faults[first + 1..] {
    expect complaint(before, after, whole.replace(other, damaged)) == reason
  }
}

test "if only its splits make a model categorical, a cut is only seen once every tree is read" {
  cut = regions.replace("-1:0:1:2:31:32:33:64", "none").replace("categorical:null", "catego")
  expect complaint("=0 2\n", "=1 2\n", cut) == "the file is cut short after its trees"
  expect complaint("feature=1 1", "feature=2 1", cut)
    == "tree 1: split 0: feature 2 is outside the model's width of 2"
}

test "a name is read as it's written, whatever it holds besides spaces and line feeds" (seed: u32) {
  var rng = random.new(seed)
  pieces = ["a", "=", ":", "é", "\t", "\r", "\u{b}", "\u{c}", "\u{85}", "\u{a0}", "\u{2028}"]
  names = List.filled_by(
    3,
    _ => List.filled_by(1 + rng.below(4), _ => pieces[rng.below(pieces.size)]).join(""),
  )

  // The last space keeps a name's carriage return from being part of the line's end.
  line = names.map(name => name + " ".repeat(1 + rng.below(2))).join("")
  found = forest_in(credit.replace("income debt age", line))
  expect found.features.map(feature => feature.name) == names
}
