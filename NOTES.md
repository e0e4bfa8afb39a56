# Notes

## Rules that must always hold
1. A model that breaks a declared constraint is never used for a prediction. Raising an increasing
   feature never lowers a score, and nor does lowering a decreasing one, whatever the categories.
   That includes moving it to or from zero, even where a split takes zero as missing.
2. A refusal for a fall names a tree, a split and a feature that really break a constraint. One value
   of each categorical feature, perhaps missing, takes both rows to the leaves that it gives.
3. A batch gives the same scores as scoring each row alone.
4. A missing feature always follows its split's default direction, and so does a zero at a split that
   takes zero as missing. At a categorical split, that direction is to the right.
5. Every split that the server reads refers to a feature within the model's declared width.
6. When the library crashes, the loaded models survive, and score just as they did before. A server
   that has lost one for good doesn't stay up. README.md gives the three limits on this.
7. A label is scored only as its own code in its own feature's list, alone, in a batch or after a
   crash. So an unknown label is never scored, and a file that visibly stops part of the way through
   never has its labels scored as codes.
8. A model with no categorical feature ignores its sets, its `feature_infos` and its
   `pandas_categorical:` line.

## Other rules
These are the ones that neither SPEC.md nor README.md gives.

### Model files
- Each file is read once, at the start. To serve a new version, restart the server.
- A file is refused if it isn't UTF-8, is malformed, has a header field that the scorer doesn't know,
  has a constraint in its training parameters that its header lacks, or has leaves so large that a
  score could overflow.
- A file is refused if it has a `monotone_constraints=` line below its header. Other unknown lines
  there are skipped.
- A file is refused if a tree has over 131,072 leaves, which is LightGBM's own limit, or if a
  `decision_type` is above 11.
- If a file has `tree_sizes`, it has to list one size for each tree. The sizes aren't compared, so an
  edited file that's still a valid model is checked and served as it stands.
- Only spaces separate feature names. A verdict shows a tab or any other control character in a name
  as U+FFFD, and an answer escapes it as JSON does.
- A value that equals a split's threshold goes left, unless it's a zero that the split takes as missing.
- At a numeric split that never saw a missing value in training, the default direction is the way
  that 0 goes, whatever its `default_left` flag says.

### Verdicts
- Trees, splits, features and rows are numbered from 0. A refusal names the first fall that's found.
- A refusal gives the threshold if both rows go the way that the threshold sends them. If one is a
  zero that goes the other way, it says `raising it` or `lowering it`, `to zero` or `from zero`.
- A model that declares no constraints passes `check`, and its verdict says that it has none.

### Requests
- A request for a model that was refused or not loaded gets that verdict as its error.
- A request with an unknown field is an error, as is a blank line. So is a line in which any object
  repeats a name, or that's nested more than 10,000 deep. There's no limit on a request's size.
- A list or an object is a wrong cell like any other.
- 1e999 is too large for a float, so for a numeric feature it's `not a number`, as `"NaN"` and
  `"Infinity"` are.

### Crashes
- A call that the library crashes on, or whose answer fails the checks that every answer gets, is
  tried 5 times in all. Then that batch gets an error, or that model isn't loaded.
- After that error is sent, the batch's model is tried on an empty batch, up to 15 times over about a
  second. If one try works, the server goes on. If none does, the model counts as lost, even if others
  still work. A server that's sent no batch doesn't notice a loss.
- A library that hangs is waited for.

### Categories
- A split whose `decision_type` is 1, 3, 5, 7, 9 or 11 is categorical. Its threshold is the number of
  one of its tree's sets, and the codes in that set go left.
- A `feature_infos` entry of one integer alone makes its feature categorical.
- A model that has a categorical feature is refused if any tree's sets are malformed. `num_cat` sets
  need `num_cat` + 1 boundaries, which start at 0, never fall and end at the number of 32-bit words.
  A set may be empty, shared or unused.
- Such a model is also refused if it has `feature_infos` without exactly one entry for each feature,
  since its labels could then go to the wrong features.
- A categorical feature that has both a constraint and a numeric split is refused for its constraint.
  Those two faults are checked first, then labels, then falls.
- A `pandas_categorical:` line counts anywhere below the header. It has to be the only one, and to hold
  null or lists of distinct strings, numbers or booleans, even if the lists won't be used.
- A categorical model that's cut short after its trees is refused for that before any other fault,
  unless it isn't UTF-8, or its header or a tree can't be read. A line of spaces isn't an empty one.
- By label, a model is refused if a split's set holds a code that has no label.
- A code may be however large. A number is a code or a label only by its exact decimal value, so
  1.0000000000000000001 isn't a code, and 0.10000000000000001 isn't the label 0.1. A label of over
  1 GiB of digits has to be sent as written.
