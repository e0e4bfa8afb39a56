// scorer check MODEL...
// scorer serve MODEL...
//
// Checks that gradient-boosted models are monotone in their declared features, and serves
// predictions from those that are.
import cli
import io
import ./library { Library }
import ./models { Model, Refusal, WrongScores }
import ./requests
import ./retries { LibraryDown }
import ./trouble { Trouble }
import ./verdicts { Verdict }

// An ensemble is only asked for scores as part of a Model, which has passed the check.
claim never uses Library.predict except [Model.score]

// Serves predictions from boosted trees that keep their monotone constraints.
type Command =
  | check(models: ModelFiles)  // say whether each model is accepted
  | serve(models: ModelFiles)  // answer a batch for each line of standard input

type ModelFiles = List<cli.File> where it.size > 0

Command is cli.Cli

fn load(file: cli.File) -> Verdict {
  contents = io.read(file.path())
  model = Model.load(contents) catch e {
    match e {
      Refusal(refusal) => return :refused(refusal.reason)
      LibraryDown(_) => return :library_failed
      WrongScores(_) => fail Trouble { message: "{file}: the tree library scores it wrongly" }
    }
  }

  :accepted(model)
}

// A command that reports several verdicts exits with the highest of their codes.
table exit_code_for(verdict: Verdict) -> u8 {
  :accepted(_)    => 0
  :refused(_)     => 1
  :library_failed => 2
}

fn check(files: [cli.File]) -> u8 {
  var exit_code: u8 = 0
  for file in files {
    verdict = load(file)
    exit_code = max(exit_code, exit_code_for(verdict))
    io.write_stdout(verdict.describe(file.text()) + "\n")
  }

  exit_code
}

// A model that's refused, or that crashes the library, doesn't keep the others from being served.
fn serve(files: [cli.File]) -> u8 {
  var verdicts = Map<Text, Verdict>()
  for file in files {
    if verdicts.has(file.text()) { continue }
    verdict = load(file)
    io.print_error(verdict.describe(file.text()))
    verdicts[file.text()] = verdict
  }

  if not verdicts.any((_, verdict) => verdict is :accepted(_)) {
    exit_code = verdicts.map((_, verdict) => exit_code_for(verdict)).max() else panic("no files")
    return io.report(exit_code, "scorer: there's no model to serve")
  }

  io.each_stdin_line(
    line => requests.answer(verdicts, line, answer => io.write_stdout(answer + "\n"))
  )
  0
}

fn main() -> u8 {
  command = cli.read<Command>("scorer") catch e { return cli.report(e) }
  {
    match command {
      :check(files) => check(files)
      :serve(files) => serve(files)
    }
  } catch e {
    match e {
      Trouble(trouble) => io.report(2, "scorer: {trouble.message}")
      io.Error(reason) => io.report(2, "scorer: {reason}")
    }
  }
}
