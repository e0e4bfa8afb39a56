# Monotone Boosted Scorer

This program is for pricing and lending teams who have to show that a score never falls when certain
inputs rise, such as income or years of payment history. They train a gradient-boosted model in
LightGBM, and declare some of its features increasing and others decreasing.

The scorer walks every tree of that model. It accepts the model only if raising an increasing feature,
or lowering a decreasing one, can never lower the score. Then it scores batches of rows on the CPU.
If it refuses a model for a fall, it names the tree, the split and the feature.

## Checking a model and scoring a batch
Run these commands from the top of this project.

**1. Build the program.** This needs `stet` and cargo.

    $ stet release -o out/scorer

The program needs the other files in out/, so ship that whole folder. They include the tree library,
which reads and scores the models. It's written in Rust, with only the standard library, and runs in a
sandboxed process of its own.

**2. Check a model.** examples/credit.txt is a small credit model with three features. They are
`income`, which is declared increasing, `debt`, which is declared decreasing, and `age`, which has no
constraint. examples/unfair.txt is the same model with one leaf changed, so that a higher income can
score less. The `check` command prints a verdict on each file:

    $ out/scorer check examples/credit.txt examples/unfair.txt
    examples/credit.txt: accepted: 2 trees; increasing: income; decreasing: debt
    examples/unfair.txt: refused: tree 1, split 1, feature 0 (income): raising it above 90000 can lower the tree's output from 4 to 3.5

**3. Score a batch.** The `serve` command checks its models in the same way, and prints their verdicts
on standard error. Then it answers each line of standard input with one line, until the input ends.

    $ echo '{"model":"examples/credit.txt","rows":[[30000,0,22],[95000,null,40]]}' | out/scorer serve examples/credit.txt
    examples/credit.txt: accepted: 2 trees; increasing: income; decreasing: debt
    {"scores":[567.5,661.25]}

A request names its model by the path that `serve` was given. Each row has a cell for each feature,
in the order of the file's `feature_names` line, so the columns here are income, debt and age. The
first applicant earns 30,000, has no debt and is 22. The second earns 95,000 and is 40, and `null`
says that their debt is missing.

The answer has a score for each row. **A score is the raw sum of the leaves that the row reaches,**
with no sigmoid or other transform, so a classifier's score isn't a probability.

A request that can't be scored gets `{"error":"…"}`, and the server goes on to the next line. One bad
row fails its whole batch.

### Exit codes
A model that the library keeps crashing on gets the verdict `not loaded`. Neither that nor a refusal
keeps the other models from being served.

`check` exits with 0 if it accepts every model. `serve` exits with 0 when its input ends, if it
accepted any. Otherwise the exit code is 2 if any model was not loaded, and 1 if there were only refusals. The program
also says why and exits with 2 if the command line is wrong, reading or writing fails, the library
scores a model wrongly as it's loaded, or the server loses a model for good.

## Which models are accepted
A model is a text file from LightGBM's `save_model`, in version v3 or v4, and its
`monotone_constraints` are the ones that are checked. Linear leaves, random forests and models with
several outputs are refused. Each tree has to keep the constraints by itself, even if another tree
makes up for its fall.

A missing value is neither higher nor lower than a number, so no constraint compares the two. **Filling
in a missing value can lower a score,** even in an accepted model.

## Zero as missing
**Expect a refusal if a declared feature was trained with `zero_as_missing`,** even if the trainer was
given the constraint. The way round it is to train without `zero_as_missing`, with NaN where nothing
was reported, and to send `null` there.

The reason is that the constraints still cover zero. If a split on an increasing income sends zero
right, with the incomes above 50,000, then a row can score less for an income of 1 than for 0:

    refused: tree 0, split 0, feature 0 (income): raising it from zero can lower the tree's output from 8 to 2

Negative values count too, even for a feature that never has any. A split can't cause such a fall if
its feature has no constraint, or if it sends every zero the way that its threshold would.

If such a model is accepted, it needs no option, and callers send their zeros as they are. At a split
whose `decision_type` is 4 or 6, zero goes the way that `null` does, whatever the threshold: right for
4, and left for 6. Zero is any value from -1.0000000180025095e-35 to 1.0000000180025095e-35, both
included. At every other split, even on the same feature, 0 is an ordinary number or a code.

The columns here are `income`, `balance` and `inquiries`, and the last two take zero as missing:

    $ echo '{"model":"examples/sparse.txt","rows":[[40000,0,0],[40000,null,null],[40000,1,1]]}' | out/scorer serve examples/sparse.txt
    examples/sparse.txt: accepted: 3 trees; increasing: income; nothing decreasing
    {"scores":[612,612,621]}

## Categories
A feature is categorical if a categorical split uses it, or its `feature_infos` entry is integers
joined by colons. It can't have a constraint or a numeric split. The verdict lists these features,
and says how to send them:

    $ out/scorer check examples/premium.txt examples/regions.txt
    examples/premium.txt: accepted: 2 trees; increasing: claims; nothing decreasing; categorical by label: region, group, garage
    examples/regions.txt: accepted: 2 trees; increasing: income; nothing decreasing; categorical by code: region

- **By label,** send a category as it was named in training, as in `["north",0,20,true]`. Case
  matters, 20 equals 20.0 but not "20", and codes aren't taken. Numbers are compared exactly.
- **By code,** send a whole number, 0 or more. One that a split's set lacks goes right, as `null` does.

Either way, `null` is a missing value. A wrong cell fails its batch, as in
`row 0, feature 0 (region): not a label`.

A model is served by label if its `pandas_categorical:` line has exactly one list for each categorical
feature. The lists go with those features in order, and a label's code is its position.

Labels come last in a file, so a copy that's cut short can lose them. If a model has a categorical
feature and no `pandas_categorical:` line, its last nonempty line has to be `end of trees` or
`end of parameters`. Otherwise it's refused with `the file is cut short after its trees`. **A cut
exactly at one of those lines can't be noticed.** That model is served by code, and a label that's a
whole number is scored as another category. So check that the verdict says `by label` if you expect it.

**The pairing has limits, since the line names no features.** The trainer writes a list for each
pandas `category` column, and those needn't be the model's categorical features:
- A column of plain integers that was named in `categorical_feature` has no list.
- A `category` column has a list even if it was trained as a number, as an ordered one is by default,
  or if it never varied and its `feature_infos` entry is `none`. The scorer takes such a feature as
  numeric, so callers have to send its code.
- If the counts then differ, every categorical feature is served by code.
- If both happen and the counts agree by chance, **labels are paired with the wrong features.** That's
  only noticed if a set holds a code beyond the list that it was given. The same goes for lists that
  were reordered or edited. The constraints still hold, but a row is scored as another category. So
  compare the verdict's features with the training columns before you rely on labels.

## Speed and memory
On one core, 1,000 trees of 255 leaves are checked in 0.3 s, and score 20,000 to 30,000 rows a second.
At worst, a tree's check takes time in proportion to the square of its leaves. A contrived tree of
131,072 leaves took 40 s.

There's no limit on time or memory, and short cells take the most memory for their size. A batch of
zeros took 20 times its own size, and 49 times for a model with a categorical feature. With only one
feature in each row, a numeric model took 32 times.

Models that take zero as missing score about as fast as others. Their trees that are hard to check took
about 1.6 times as long.

1,000 trees of 255 leaves, nearly all of whose splits are on a feature of 2,000 categories, are checked
in 2 s, and score about 7,000 rows a second. The check's time and memory grow with the highest code in
a set, but features that no split uses add little: 200,000 of them took 0.1 s.

## Crashes and upgrades
If the library crashes, it's started again, and the loaded models score as before. A batch that keeps
crashing it gets `the tree library failed`, and fails alone. There are three limits, so run the server
under something that restarts it:
- **The library is started again from the folder that holds the program,** such as out/. If that has
  since been moved, deleted or given a release with a different library, the server only scores until
  the library next crashes. Then it answers one batch with that error, says why on standard error, and
  exits with 2. It keeps no private copy of the library, since it may only read the files that it's
  given.
- Killing the helper that starts the library may end the server with 101, and no answer. That's the
  second process named `scorer`.
- A crash during one call at start-up, which hands a file's bytes to the library for good, may end the
  program with 101 before it has served anything.

**To upgrade safely, give each release a folder of its own,** as in `stet release -o out/v2/scorer`.
Stop the old server, start the new one from there, and only then remove the old folder. You can start
servers through a link to the current folder, and change that link while they run.

## What is proved and what is only tested
The scorer makes four promises:
1. **A model that breaks a declared constraint is never used for a prediction.** It's proved that the
   trees of an accepted model keep their constraints, and that no other model is asked for scores.
2. **A batch gives the same scores as scoring each row alone.** This is proved, on the assumption below.
3. **A missing feature always follows its split's default direction.** This is proved on the same
   assumption.
4. **Every split refers to a feature within the model's declared width.** This is checked on every model
   as its trees arrive from the library, and it's proved that no model is accepted without that check.

Three things limit those promises:
- **The tree library is only tested.** The proofs assume that it scores each row by the trees that it
  reported, and the first promise needs that too before it covers served scores. That those trees are
  the ones in the file is only tested.
- **There's a gap for a model that has a categorical feature.** It's only tested that each number and
  code reaches the trees with the value that was sent. What's proved of that model's served scores
  rests on this.
- **No file from LightGBM itself has been tried.** Some test models imitate the trainer's files, with
  its numbering, fields and odd thresholds, but all were written by hand or by the tests.

### In detail
The proofs begin with the trees that the library reports for a file, and with a request once it has
been decoded. They end before the answer is written. Nothing is proved about the Rust.

**Proved of those trees:**
- A categorical feature that has a constraint or a numeric split is always found, and the lowest one
  is named.
- Otherwise, a model passes the check of its constraints exactly when each tree keeps them by itself.
  That check always ends.
- In an accepted model, no row scores less when one declared feature moves in its declared direction.
  That holds for all finite values and all categories, whichever other features are missing, and
  despite rounding. It includes a zero that a split takes as missing. It doesn't cover a change to or
  from `null`, so filling in a missing value can lower a score.
- A refusal for a fall is real. For some row, moving the named feature in its declared direction
  changes the way that it goes at the named split, and lowers that tree's output as the refusal says.
  The kind of move is right too: across the threshold, to zero or from zero. It's only tested that
  the wording is right, and that the row's categories are ones that a caller could send.
- Every split of an accepted model is on a feature within its declared width. That rests on the
  run-time check below.

**Proved of labels,** once the line and the cells have been decoded:
- The lists go with the categorical features in order if their counts agree, and otherwise none is
  used. By label, each code in a split's set has a label.
- A cell is read as its own position in its own feature's list, and one that isn't in that list fails
  its batch.
- A model with no categorical feature is never refused for its labels.

**Proved of serving:**
- Only an accepted model is asked for scores, and the library is asked about the very ensemble whose
  trees were checked.
- A batch's rows are refused exactly when one has the wrong width or a cell that its feature doesn't
  take. The first bad row is blamed, for its width or else its lowest bad feature.
- Any other batch for an accepted model gets a score for each row, or "the tree library failed". That
  error only comes if every try at the batch was stopped, or the library answered with no scores.
  What stops a try isn't proved. A crash or a failed check does, and so does reaching the scorer's own
  memory limit.

**Proved on one assumption,** that the library's `predict` gives each row that it's handed the sum of
the leaves that it reaches in the reported trees (`scored_by` in src/library.stet):
- Each served score is the one that the named model's checked trees give that row alone. So served
  scores keep the constraints, don't depend on the rest of the batch, and follow a split's default
  direction where its feature is missing. A zero follows it too at the splits that take zero as
  missing, and goes by the threshold at other numeric splits.

The assumption is tested, and is tried on each model as it loads. It isn't checked for each served
row, since that made serving nearly four times as slow.

**Checked at run time:**
- On every answer from the library: each split's feature is within the declared width, each
  categorical split has a set and a categorical feature, each leaf is finite, and a batch gets one
  finite score for each row.
- As each model loads: the library's scores for 32 trial rows equal those of a walk of the checked
  trees. That walk is proved.

**Only tested:**
- That the library reads a file rightly, overlooks none of its constraints, and refuses a malformed or
  unsupported one. That includes each split's default direction, and which splits take zero as missing.
  Damage that leaves a valid model, such as a changed digit, isn't noticed.
- That a file with labels is never served by code for being cut short, unless the cut is exactly at
  `end of trees` or `end of parameters`.
- That it scores by the trees that it read. Scores are compared with a plain walk, in batches and row
  by row, with missing features, with values on and beside the thresholds and the ends of the range of
  zeros, and with codes in and outside the sets.
- Which features the file makes categorical, which cells are numbers or codes, and which spellings
  are the same label. That a line of labels is refused when it's malformed, and only then.
- That the models and their labels survive a crash of the library, even if their files have since
  changed, and that the server goes on after a batch or a file on which every try crashes. The
  library rebuilds each model from the same bytes, and it isn't checked or tried again.
- That a server exits with 2 if it can't get a model back, and stays up if it can.
- That the deepest trees can be checked without running out of stack, and that unused features add
  little to the time that a model takes to load.
- Keeping each model under its own file's name, reading requests, and writing verdicts and answers.

## Where the code is
- src/main.stet has the two commands, src/verdicts.stet words their verdicts, and src/requests.stet
  answers each line.
- src/models.stet loads and scores models, and is the only module that may call the library. It gets
  past crashes with src/retries.stet, and checks the library's scores with src/trial_rows.stet.
- src/forest.stet defines the trees. src/monotone.stet checks them, with the sets of values in
  src/regions.stet, and reports the falls that src/violations.stet describes.
- src/batches.stet reads a caller's rows, and src/columns.stet reads each cell.
- trees/ is the Rust library, and src/library.stet is the way to it.
- Each .tests file in src/ covers one module or subject, or holds helpers. The scripts in test/ and
  slow/ run the built program.
