// These tests run the real main and the real library, on a simulated machine.
import server/scenarios { CommandResult, run_command }

const credit: Str = embed "../examples/credit.txt"
const unfair: Str = embed "../examples/unfair.txt"

const credit_verdict = "credit.txt: accepted: 2 trees; increasing: income; decreasing: debt\n"
const unfair_reason = "tree 1, split 1, feature 0 (income): raising it above 90000 can lower the tree's output from 4 to 3.5"

fn with_tool(scene: fn()) {
  scenarios.run(
    main,
    autostart: false,
    files: [("credit.txt", credit), ("unfair.txt", unfair)],
    scene,
  )
}

test "check gives each model's verdict, and exits with 1 if any is refused" with scenarios {
  with_tool(() => {
    expect run_command("check credit.txt") == CommandResult { stdout: credit_verdict }
    expect run_command("check unfair.txt credit.txt") == CommandResult {
      exit_code: 1,
      stdout: "unfair.txt: refused: {unfair_reason}\n{credit_verdict}",
    }
  })
}

fn verdict_on(file: Str) -> Text {
  scenarios.write_file("m", file)
  run_command("check m").stdout
}

test "verdicts on a decreasing feature, a damaged file and a model with no constraints"
    with scenarios {
  with_tool(() => {
    expect verdict_on(credit.replace("720 640", "720 730"))
      == "m: refused: tree 0, split 1, feature 1 (debt): lowering it to 15000 can lower the tree's output from 730 to 720\n"
    expect verdict_on("") == "m: refused: the file isn't a LightGBM text model\n"
    expect verdict_on(unfair.replace("1 -1 0", "0 0 0").replace("1,-1,0", ""))
      == "m: accepted: 2 trees; nothing increasing; nothing decreasing\n"
    expect not verdict_on(credit.replace("income", "\u{1b}[2J")).has(0x1b)
  })
}

test "a missing file or a wrong command line exits with 2" with scenarios {
  with_tool(() => {
    expect run_command("check x")
      == CommandResult { exit_code: 2, stderr: "scorer: \"x\": no such file or folder\n" }
    expect run_command("check").exit_code == 2
  })
}
