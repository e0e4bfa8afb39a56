// The commands and their exit codes, and the helpers for each subject's tests of them. Those run
// the real main and the real library, on a simulated machine.
import json
import server/scenarios { CommandResult, run_command }

pub const credit: Str = embed "../examples/credit.txt"
pub const unfair: Str = embed "../examples/unfair.txt"
pub const regions: Str = embed "../examples/regions.txt"
pub const premium: Str = embed "../examples/premium.txt"
pub const sparse: Str = embed "../examples/sparse.txt"

pub const credit_verdict = "credit.txt: accepted: 2 trees; increasing: income; decreasing: debt\n"
pub const unfair_reason = "tree 1, split 1, feature 0 (income): raising it above 90000 can lower the tree's output from 4 to 3.5"

pub fn with_tool(scene: fn()) {
  scenarios.run(
    main,
    autostart: false,
    files: [("credit.txt", credit), ("unfair.txt", unfair)],
    scene,
  )
}

// What `check` prints for one model.
pub fn verdict_on(file: Str) -> Text {
  scenarios.write_file("m", file)
  run_command("check m").stdout
}

// What a server of one model answers to a batch.
pub fn answer_of(file: Str, rows: Str) -> Text {
  scenarios.write_file("m", file)
  result = run_command("serve m", input: `{"model":"m","rows":` + rows + "}")
  expect result.exit_code == 0
  result.stdout.trim_suffix("\n")
}

pub fn request_for(model: Str, rows: List<List<F64?>>) -> Text {
  "\{\"model\":\"{model}\",\"rows\":{json.encode(rows)}}\n"
}

pub fn scores_in(answer: Str) -> List<F64> { json.parse(answer).at("scores").decode<List<F64>>() }

// A model of income and region, whose second tree has these lines.
pub fn model_with(tree: [Str]) -> Text {
  regions.cut_text("Tree=0").0
    + "Tree=0\nnum_leaves=1\nleaf_value=0.5\nTree=1\n{tree.join("\n")}\nend of trees\n"
}

// The file with `line` in place of its line of labels.
pub fn with_labels(file: Str, line: Str) -> Text { file.cut_text("pandas_categorical:").0 + line }

test "check gives each model's verdict, and exits with 1 if any is refused" with scenarios {
  with_tool(() => {
    expect run_command("check credit.txt") == CommandResult { stdout: credit_verdict }
    expect run_command("check unfair.txt credit.txt") == CommandResult {
      exit_code: 1,
      stdout: "unfair.txt: refused: {unfair_reason}\n{credit_verdict}",
    }
  })
}

test "a missing file or a wrong command line exits with 2" with scenarios {
  with_tool(() => {
    expect run_command("check x")
      == CommandResult { exit_code: 2, stderr: "scorer: \"x\": no such file or folder\n" }
    expect run_command("check").exit_code == 2
  })
}

test "check stops at a missing file, after the verdicts on those before it" with scenarios {
  with_tool(() => {
    expect run_command("check credit.txt gone.txt unfair.txt") == CommandResult {
      exit_code: 2,
      stdout: credit_verdict,
      stderr: "scorer: \"gone.txt\": no such file or folder\n",
    }
  })
}

test "a refused model is never used" with scenarios {
  with_tool(() => {
    request = `{"model":"unfair.txt","rows":[[1,2,3]]}`
    expect run_command("serve credit.txt unfair.txt", input: request) == CommandResult {
      stdout: "\{\"error\":\"unfair.txt was refused: {unfair_reason}\"}\n",
      stderr: "{credit_verdict}unfair.txt: refused: {unfair_reason}\n",
    }

    expect run_command("serve unfair.txt", input: request) == CommandResult {
      exit_code: 1,
      stderr: "unfair.txt: refused: {unfair_reason}\nscorer: there's no model to serve\n",
    }
  })
}
