// Models that are served by label, and files whose labels are wrong or cut off.
import json
import random
import server/scenarios { run_command }
import ./main {
  answer_of, credit, credit_verdict, premium, regions, request_for, scores_in, verdict_on,
  with_labels, with_tool,
}
import ./sketches

test "a model that has a list for each categorical feature is served by label" with scenarios {
  with_tool(() => {
    expect verdict_on(premium)
      == "m: accepted: 2 trees; increasing: claims; nothing decreasing; categorical by label: region, group, garage\n"
    rows = `[["north",0,10,true],["Zürich",2,1,false],["south",0,20,null],["south",0,1.0,true],[null,3,null,null]]`
    expect answer_of(premium, rows) == `{"scores":[103,187,300.5,207,200.5]}`
    expect answer_of(premium, `[["south",0,20,null]]`) == `{"scores":[300.5]}`
  })
}

test "a cell that isn't one of its own feature's labels is never scored" with scenarios {
  with_tool(() => {
    for (rows, place) in [
      (`[["north",0,10,true],["North",0,10,true]]`, "row 1, feature 0 (region)"),
      (`[[0,0,10,true]]`, "row 0, feature 0 (region)"),
      (`[[0,0,0,0]]`, "row 0, feature 0 (region)"),
      (`[[10,0,10,true]]`, "row 0, feature 0 (region)"),
      (`[["north",0,0,true]]`, "row 0, feature 2 (group)"),
      (`[["north",0,"20",true]]`, "row 0, feature 2 (group)"),
      (`[["north",0,true,true]]`, "row 0, feature 2 (group)"),
      (`[["north",0,10,1]]`, "row 0, feature 3 (garage)"),
    ] {
      expect answer_of(premium, rows) == "\{\"error\":\"{place}: not a label\"}"
    }
  })
}

test "labels that a float can't tell apart keep their own codes" with scenarios {
  ids = premium.replace("[10, 20, 1]", "[9007199254740992, 9007199254740993, 1e30]")
  with_tool(() => {
    expect answer_of(ids, "[[null,0,9007199254740992,null],[null,0,9007199254740993.0,null]]")
      == `{"scores":[203,300.5]}`
    expect answer_of(
      ids,
      "[[null,0,{each("9007199254740992.5", "1000000000000000000000000000001")},null]]",
    ) == `{"error":"row 0, feature 2 (group): not a label"}`
  })
}

test "a fraction is only the label that has its exact value" with scenarios {
  file = premium.replace("[10, 20, 1]", "[10, 0.1, 1]")
  with_tool(() => {
    expect answer_of(file, "[[null,0,1e-1,null]]") == `{"scores":[300.5]}`
    expect answer_of(file, "[[null,0,{each("0.10000000000000001", `"0.1"`)},null]]")
      == `{"error":"row 0, feature 2 (group): not a label"}`
  })
}

test "a label such as NaN is a label, and not a missing value" with scenarios {
  with_tool(() => {
    expect answer_of(premium.replace(`"north"`, `"NaN"`), `[["NaN",0,10,null],[null,0,10,null]]`)
      == `{"scores":[103,203]}`
  })
}

test "features that share labels each score them by their own list, in a batch or alone" (seed: u32)
    with scenarios {
  var rng = random.new(seed), lists = List<List<Text>>()
  for _ in 0..2 {
    var labels = List.filled_by(97, n => if n % 2 == 0 { "{n}" } else { "\"{n - 1}\"" })
    rng.shuffle(edit labels)
    lists.push(labels)
  }

  // Feature 1 is numeric, so feature 2 has the second list.
  trees = List.filled_by(3, _ => sketches.random_tree(edit rng, 4, [0, 2]))
  file = sketches.model_file([0, 0, 0], trees)
      .replace("=a b c", "=a b c\nfeature_infos=0:1 none 0:1")
    + "pandas_categorical:[[{lists[0].join(",")}],[{lists[1].join(",")}]]\n"
  rows = sketches.all_rows([0, 2])
  sent = rows.map(
    row => "[{label_of(row[0], lists[0])},{json.encode(row[1])},{label_of(row[2], lists[1])}]"
  )
  batches = [sent.join(",")] + sent
  with_tool(() => {
    scenarios.write_file("m", file)
    input = batches.map(batch => `{"model":"m","rows":[` + batch + "]}\n").join("")
    expected = rows.map(row => sketches.score(trees, row))
    expect run_command("serve m", input).stdout.lines().flat_map(answer => scores_in(answer))
      == expected + expected
  })
}

fn label_of(cell: F64?, labels: [Text]) -> Text {
  code = cell?.to_int() else return "null"
  labels[code]
}

test "with any other count of lists, null or no line, a model is served by code" with scenarios {
  line = each(
    `pandas_categorical:[["north", "south", "Z\u00fcrich"], [10, 20, 1], [false, true], ["A", "B"]]`,
    `pandas_categorical:[["north"], [10]]`,
    "pandas_categorical:[]",
    "pandas_categorical:null",
    "",
  )

  with_tool(() => {
    expect verdict_on(with_labels(premium, line))
      == "m: accepted: 2 trees; increasing: claims; nothing decreasing; categorical by code: region, group, garage\n"
    expect answer_of(with_labels(premium, line), "[[0,0,0,1]]") == `{"scores":[103]}`
  })
}

test "bad labels are refused, unless the model has no categorical feature" with scenarios {
  (lists, reason) = each(
    (`[["north", "south", "ea`, "is malformed: "),
    ("", "is malformed: "),
    (`["north"]`, "is malformed: "),
    ("[null]", "is malformed: "),
    (`[["a", null]]`, "is malformed: "),
    (`[[["a"]]]`, "is malformed: "),
    ("[[NaN]]", "is malformed: "),
    (`[["\ud800"]]`, "is malformed: "),
    ("null null", "is malformed: "),
    (`[["north", "south", "north"]]`, "has a label twice in one list"),
    ("[[1], [20, 2e1]]", "has a label twice in one list"),
    ("null\npandas_categorical:null", "is given twice"),
  )

  line = "pandas_categorical:{lists}\n"
  with_tool(() => {
    expect verdict_on(with_labels(regions, line))
      .starts_with("m: refused: pandas_categorical {reason}")
    expect verdict_on(credit + line) == credit_verdict.replace("credit.txt", "m")
  })
}

test "by label, each code in a set needs a label, and a label needn't be in any set"
    with scenarios {
  with_tool(() => {
    expect verdict_on(premium.replace(`, "Z\u00fcrich"`, ""))
      == "m: refused: feature 0 (region) has no label for code 2\n"
    expect answer_of(
      premium.replace("20, 1]", `20, 1, "1", true]`),
      `[[null,0,"1",null],[null,0,true,null]]`,
    ) == `{"scores":[200.5,200.5]}`
  })
}

test "a misused feature is refused before bad labels are, and those before a fall" with scenarios {
  falls = premium.replace("100 180", "180 100")
  misused = falls.replace("=0 1 0 0", "=1 1 0 0").replace("0,1,0,0", "")
  with_tool(() => {
    for (file, reason) in [
      (
        misused.replace("south", "north"),
        "feature 0 (region) is categorical, but has a constraint",
      ),
      (falls.replace("20, 1]", "20, 2e1]"), "pandas_categorical has a label twice in one list"),
      (falls + "pandas_categorical:null\n", "pandas_categorical is given twice"),
      (falls.replace(`, "Z\u00fcrich"`, ""), "feature 0 (region) has no label for code 2"),
      (
        falls,
        "tree 0, split 1, feature 1 (claims): raising it above 0.5 can lower the tree's output from 180 to 100",
      ),
    ] {
      expect verdict_on(file) == "m: refused: {reason}\n"
    }
  })
}

test "a file with a malformed set or labels isn't served" with scenarios {
  file = each(
    regions.replace("threshold=0 40000", "threshold=1 40000"),
    regions.replace("2147483650 2", "4"),
    regions.replace("2147483650", "4294967296"),
    regions.replace("null", `[["north", "south"]]`),
    regions.replace("null", `[["north", "south", "north"]]`),
    regions.replace("null", `[["north", "south", "ea`),
  )

  with_tool(() => {
    scenarios.write_file("m", file)
    result = run_command("serve m")
    expect result.exit_code == 1
      and result.stdout == ""
      and result.stderr.starts_with("m: refused: ")
  })
}

// The start of a file, up to and including `end`.
fn cut_after(file: Str, end: Str) -> Text { file.cut_text(end).0 + end }

test "a categorical model that's cut short after its trees is refused, before any other fault"
    with scenarios {
  file = each(
    cut_after(premium, "feature_importances:\nregi"),
    cut_after(premium, "basic]\n\n"),
    cut_after(premium, "pandas_catego"),
    cut_after(premium, "pandas_categorical"),
    cut_after(premium.replace("100 180", "180 100"), "end of pa"),
    cut_after(premium.replace("=0 1 0 0", "=1 1 0 0"), "end of pa"),
  )

  with_tool(() => {
    expect verdict_on(file) == "m: refused: the file is cut short after its trees\n"
  })
}

test "a cut copy of a model isn't served beside the whole one" with scenarios {
  rows: List<List<F64?>> = [[none, 0.0, 1.0, none], [none, 0.0, 20.0, none]]
  with_tool(() => {
    scenarios.write_file("whole", premium)
    scenarios.write_file("cut", cut_after(premium, "basic]\n\n"))
    input = request_for("whole", rows) + request_for("cut", rows)
    result = run_command("serve whole cut", input)
    expect result.exit_code == 0
      and result.stdout.lines() == [
        `{"scores":[207,300.5]}`,
        `{"error":"cut was refused: the file is cut short after its trees"}`,
      ]
  })
}

test "a file may end with its trees or its parameters, and a numeric one anywhere after its trees"
    with scenarios {
  by_code = "m: accepted: 2 trees; increasing: claims; nothing decreasing; categorical by code: region, group, garage\n"
  with_tool(() => {
    expect verdict_on(cut_after(premium, "end of trees")) == by_code
    expect verdict_on(cut_after(premium, "end of parameters\n\n").replace("\n", "\r\n")) == by_code
    expect verdict_on(cut_after(credit, "1,-1,0]\nend of"))
      == credit_verdict.replace("credit.txt", "m")
  })
}
