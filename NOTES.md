# Notes

## Open questions about the spec
- **Which trainer's files?** The spec names no format. The scorer reads LightGBM's text format,
  because those files carry their own monotone constraints.
- **May one tree make up for another?** A refusal has to name a tree and a split, so each tree has
  to be monotone by itself. A model whose trees fall and rise in ways that cancel out is refused.
- **What is the default direction of a split that never saw a missing value in training?** LightGBM
  ignores such a split's `default_left` flag and sends a missing value the way that 0 goes. The
  scorer takes that way as the split's default direction, so that it scores as the trainer does.
- **Does start-up have to survive every crash?** One call for each model can't be tried again, since
  `reopen` has to make it in main's own task. It only hands over the file's bytes, and is rehearsed
  first. But if the library is killed in that moment, or only just had the memory for the rehearsal,
  the program exits with 101 before it has served anything. That breaks rule 6. Closing the gap means
  reopening ensembles by hand, in place of `reopen`.
- **How long may the library take?** There's no time limit, so a library that hangs without crashing
  holds up every later request. A limit would have to allow for the largest honest batch.
- **How large may a request be?** There's no limit, and a batch of short rows takes about 16 times
  its own size in memory. A caller who isn't trusted could use up the machine's.
- **Should an edited file be refused?** One that's still a valid model is checked and served as it
  stands. Comparing each tree's length with `tree_sizes` would catch a lost digit, but would refuse
  edits by hand, and there's no file from LightGBM here to confirm how it counts.

## Rules that must always hold
1. A model that breaks a declared constraint is never used for a prediction. Raising an increasing
   feature never lowers a score, and nor does lowering a decreasing one.
2. A refusal for a broken constraint names a tree, a split and a feature that really break it.
3. A batch gives the same scores as scoring each row alone.
4. A missing feature always follows its split's default direction.
5. Every split that the server reads refers to a feature within the model's declared width.
6. When the library crashes, the loaded models survive, and score just as they did before.

## Other rules
- Trees, splits, features and rows are numbered from 0. A refusal names the first fall that's found.
- A value that equals a split's threshold goes left.
- A missing value is neither higher nor lower than a number, so no constraint compares the two.
- A model that declares no constraints is accepted, and its verdict says that it has none.
- A file is refused if it's malformed, has a header field that the scorer doesn't know, has a
  constraint in its training parameters that its header lacks, or has leaves so large that a score
  could overflow.
- A file is refused if it has a `monotone_constraints=` line below its header. Other unknown lines
  there are skipped.
- If a file has `tree_sizes`, it has to list one size for each tree. The sizes aren't compared.
- A file is refused if a tree has over 131,072 leaves, which is LightGBM's own limit.
- A refused model doesn't stop the others from being served. A request for it gets the refusal.
  The same goes for a model that the library keeps crashing on, whose verdict is "not loaded".
- One bad row fails its whole batch. A request with an unknown field is an error, as is a blank line.
- Each file is read once, at the start. To serve a new version, restart the server.
- Before a model is accepted, the library scores 32 trial rows. If any score differs from the checked
  trees', the program says so and exits with 2, since no score of that library can be trusted.
- A call that the library crashes on, or whose answer fails the checks that every answer gets, is
  tried 5 times in all. Then that batch gets an error, or that model isn't loaded, and the program
  goes on.
