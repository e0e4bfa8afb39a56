// What the commands do when the library fails. The scripts in test/ crash its real process.
import random
import sim
import server/scenarios { CommandResult, run_command }
import ./library { Ensemble, Library }
import ./main { credit, credit_verdict, request_for, unfair_reason, with_tool }
import ./trainer

test "if the library fails on the only good model, the server exits with 2" with scenarios {
  with_tool(() => {
    Library.forest.answer_next(:malformed)
    expect run_command("serve credit.txt unfair.txt", input: request_for("credit.txt", []))
      == CommandResult {
        exit_code: 2,
        stderr: "credit.txt: not loaded: the tree library failed\nunfair.txt: refused: {unfair_reason}\n"
          + "scorer: there's no model to serve\n",
      }
  })
}

test "if the library scores a model wrongly as it's loaded, nothing is served" with scenarios {
  with_tool(() => {
    Library.predict.answer_next(:ok(List.filled(32, 0.0)))
    scenarios.write_file("m", credit)
    expect run_command("serve m credit.txt", input: request_for("credit.txt", []))
      == CommandResult { exit_code: 2, stderr: "scorer: m: the tree library scores it wrongly\n" }
  })
}

type Operation = open | forest | predict

// The real library, except that one operation always crashes on a model that has five features.
type CrashesOnOneModel { at: Operation }

CrashesOnOneModel is Library {
  fn open(self, file: [u8]) -> Library.open {
    if @at == :open and file.contains("max_feature_idx=4") { panic("crashed") }
    Ensemble.open(file)
  }

  fn forest(self, ensemble: Ensemble) -> Library.forest {
    answer = ensemble.forest()
    if @at == :forest and answer is :ok(found) and found.features.size == 5 { panic("crashed") }
    answer
  }

  fn predict(self, ensemble: Ensemble, cells: [F64], row_count: Size) -> Library.predict {
    if @at == :predict and cells.size == 5 * row_count { panic("crashed") }
    ensemble.predict(cells, row_count)
  }
}

test "wherever the library crashes on one model, the others keep their verdicts and scores"
    with scenarios {
  sim.allow_panics(10)
  files = each("m credit.txt unfair.txt", "credit.txt m unfair.txt", "credit.txt unfair.txt m")
  with Library = CrashesOnOneModel { at: each(Operation.all) } {
    with_tool(() => {
      scenarios.write_file("m", trainer.Model { constraints: [0, 0, 0, 0, 0], trees: [] }.file())
      checked = run_command("check {files}")
      expect checked.exit_code == 2
        and checked.stdout.lines().sorted() == [
          credit_verdict.trim(),
          "m: not loaded: the tree library failed",
          "unfair.txt: refused: {unfair_reason}",
        ]

      input = request_for("m", []) + request_for("credit.txt", [[30000.0, 0.0, 22.0]])
      expect run_command("serve {files}", input) == CommandResult {
        stdout: `{"error":"m wasn't loaded: the tree library failed"}`
          + "\n\{\"scores\":[567.5]}\n",
        stderr: checked.stdout,
      }
    })
  }
}

port Health {
  is_down_for_call() -> Bool
}

// It starts after some calls, and lasts for `length` more, or else for good.
shared type Outage { start: Size, length: Size?, calls: Size = 0 }

Outage is Health {
  fn is_down_for_call(edit self) -> Bool {
    @calls += 1
    @calls > @start and not (@length is some(length) and @calls > @start + length)
  }
}

// The real library, except that `predict` crashes during an outage, and on an age of 666.
type CrashesOnSomeBatches {}

CrashesOnSomeBatches is Library {
  fn open(self, file: [u8]) -> Library.open { Ensemble.open(file) }
  fn forest(self, ensemble: Ensemble) -> Library.forest { ensemble.forest() }

  fn predict(self, ensemble: Ensemble, cells: [F64], row_count: Size) -> Library.predict {
    if Health.is_down_for_call() or cells.has(666.0) { panic("crashed") }
    ensemble.predict(cells, row_count)
  }
}

test "however the library fails, a server stays up exactly if it gets its models back" (seed: u32)
    with scenarios {
  sim.allow_panics(100)
  var rng = random.new(seed)

  // The first call is for the trial rows, and each batch makes at least one more.
  crashes = List.filled_by(6, _ => rng.chance(0.25))
  start = 1 + rng.below(crashes.size)
  length: Size? = each(none, some(rng.below(15)))
  input = crashes
    .map(is_bad => request_for("credit.txt", [[30000.0, 0.0, if is_bad { 666.0 } else { 22.0 }]]))
    .join("")
  failed = `{"error":"the tree library failed"}`
  expected = crashes.map(is_bad => if is_bad { failed } else { `{"scores":[567.5]}` })
  with Health = Outage { start, length }, Library = CrashesOnSomeBatches {} {
    with_tool(() => {
      result = run_command("serve credit.txt", input)
      answers = result.stdout.lines()
      spoiled = List.filled_by(answers.size, at => at).filter(at => answers[at] != expected[at])

      // An outage costs one batch at most, and no batch gets a wrong score.
      expect spoiled.size <= 1 and spoiled.all(at => answers[at] == failed)
      if length is none {
        expect result.exit_code == 2 and answers.last() == failed
        expect result.stderr.contains("\nscorer: credit.txt is lost: ")
      } else {
        expect result.exit_code == 0 and answers.size == crashes.size
      }
    })
  }
}
