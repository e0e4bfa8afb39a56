# Monotone Boosted Scorer

Serves predictions from gradient-boosted trees, but only from models whose score can't fall when a
feature that's declared increasing rises, or one that's declared decreasing drops.

## Running it
Build it with `stet release -o out/scorer`, which needs cargo, and ship the whole of out/. The tree
library, in trees/, uses only Rust's standard library, and runs in a sandboxed process of its own.

`check` gives a verdict on each model:

    $ out/scorer check examples/credit.txt examples/unfair.txt
    examples/credit.txt: accepted: 2 trees; increasing: income; decreasing: debt
    examples/unfair.txt: refused: tree 1, split 1, feature 0 (income): raising it above 90000 can lower the tree's output from 4 to 3.5

`serve` prints the same verdicts on standard error. Then it answers each line of standard input with
a line of scores, or with `{"error":"…"}`, until the input ends. A model's name is its path as it was
given, and `null` is a missing feature.

    $ echo '{"model":"examples/credit.txt","rows":[[30000,0,22],[95000,null,40]]}' | out/scorer serve examples/credit.txt
    {"scores":[567.5,661.25]}

The exit code is 1 if `check` refuses any model or `serve` refuses them all, and 2 if the command
line is wrong, reading or writing fails, or the library keeps crashing on a model as it's loaded.

## Models
A model is a text file from LightGBM's `save_model`, in version v3 or v4, and its
`monotone_constraints` are the ones that are checked. The score is the raw sum of the leaves, with no
sigmoid or other transform. Categorical splits, `zero_as_missing`, linear leaves, random forests and
models with several outputs are refused.

On one core, 1,000 trees of 255 leaves are checked in 0.3 s, and score 20,000 to 30,000 rows a second.

## How sure it is
**Proved,** of the trees that the library reports for a file:
- In an accepted model, no row scores less when one declared feature moves in its declared direction.
  That holds for all finite values, whichever other features are missing, and despite rounding.
  Only an accepted model can be asked for scores.
- A batch's rows are refused exactly when one has the wrong width or a number that isn't finite.

**Checked on every answer from the library:** each split's feature is within the declared width, each
leaf is finite, and a batch gets one finite score for each row.

**Only tested:**
- All of the Rust. It has to read a file rightly, and a served score has to come from the same trees
  that were checked. Scores are compared with a plain walk of the trees, in batches and row by row,
  with and without missing features.
- That a model whose trees are each monotone is accepted, and that a refusal names a real fall. Both
  are compared with a search of every row, on small random trees.
- That the models survive a crash of the library, even if their files have since changed.
- Reading requests and writing answers.

The test models were written by hand or by the tests, and none came from LightGBM itself.
