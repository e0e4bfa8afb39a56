# Notes

## Open questions about the spec
- **Should the server keep a private copy of its library?** It can only start the library from its own
  folder, so once that's gone, the next crash ends it with 2 (rule 6). To go on scoring, it would need
  the right to write programs to disk and run them. Today it may only read the files that it's given.

## Rules that must always hold
1. A model that breaks a declared constraint is never used for a prediction. Raising an increasing
   feature never lowers a score, and nor does lowering a decreasing one, whatever the categories.
   That includes moving it to or from zero, even where a split takes zero as missing.
2. A refusal for a fall names a tree, a split and a feature that really break a constraint. One value
   of each categorical feature, perhaps missing, takes both rows to the leaves that it gives.
3. A batch gives the same scores as scoring each row alone.
4. A missing feature always follows its split's default direction. At a categorical split, that's
   to the right.
5. Every split that the server reads refers to a feature within the model's declared width.
6. When the library crashes, the loaded models survive, and score just as they did before. A server
   that has lost one for good doesn't stay up. These are the limits:
   - If it can't get its own library back, as when its folder was replaced, moved or deleted, it
     answers that batch with the error, says why on standard error, and exits with 2.
   - Killing the helper process that starts the library may end the server with 101.
   - A crash in the call at start-up that hands over a file's bytes for good may end the program
     with 101 before it has served anything.
7. A label is scored only as its own code in its own feature's list, alone, in a batch or after a
   crash. An unknown label is never scored.
8. A model with no categorical feature isn't affected by its sets, its `feature_infos` or its
   `pandas_categorical:` line, and isn't slowed by the support for them.
9. At a split that takes zero as missing, zero goes the same way as `null`, alone or in a batch.
10. A model with no such split isn't affected or slowed by the support for them.
11. A file that visibly stops part of the way through never has its labels scored as codes.

## Other rules
- Models are in LightGBM's text format.
- Only spaces separate feature names. A verdict shows a tab or any other control character in a name
  as U+FFFD, and an answer escapes it as JSON does.
- Each tree has to be monotone by itself, even if another tree makes up for its fall.
- At a numeric split that never saw a missing value in training, the default direction is the way
  that 0 goes, whatever its `default_left` flag says.
- There's no limit on time, on memory or on a request's size. A library that hangs is waited for.
- A served row's score isn't checked again against the trees.
- Trees, splits, features and rows are numbered from 0. A refusal names the first fall that's found.
- A value that equals a split's threshold goes left, unless it's a zero that the split takes as missing.
- `null` is neither higher nor lower than a number, so no constraint compares the two. Filling in a
  missing value may lower a score.
- 1e999 is too large for a float, so for a numeric feature it's `not a number`, as `"NaN"` and
  `"Infinity"` are.
- A model that declares no constraints passes `check`, and its verdict says that it has none.
- A file is refused if it isn't UTF-8, is malformed, has a header field that the scorer doesn't know,
  has a constraint in its training parameters that its header lacks, or has leaves so large that a
  score could overflow.
- A file is refused if it has a `monotone_constraints=` line below its header. Other unknown lines
  there are skipped.
- If a file has `tree_sizes`, it has to list one size for each tree. The sizes aren't compared, so an
  edited file that's still a valid model is checked and served as it stands.
- A file is refused if a tree has over 131,072 leaves, which is LightGBM's own limit.
- A refused model doesn't stop the others from being served. A request for it gets the refusal.
  The same goes for a model that the library keeps crashing on, whose verdict is "not loaded".
- One bad row fails its whole batch. A request with an unknown field is an error, as is a blank line.
- Each file is read once, at the start. To serve a new version, restart the server.
- Before a model is accepted, the library scores 32 trial rows. If any score differs from the checked
  trees', the program says so and exits with 2, since no score of that library can be trusted.
- A call that the library crashes on, or whose answer fails the checks that every answer gets, is
  tried 5 times in all. Then that batch gets an error, or that model isn't loaded.
- After that error is sent, the batch's model is tried on an empty batch, up to 15 times over about a
  second. If one try works, the server goes on. If none does, the model counts as lost, even if others
  still work. A server that's sent no batch doesn't notice a loss.

### Zero as missing
- A split whose `decision_type` is 4 or 6 is numeric, and takes zero as missing. Zero and `null` go
  right for 4 and left for 6, whatever the threshold. A `decision_type` above 11 is refused.
- Zero is any value from -1.0000000180025095e-35 to 1.0000000180025095e-35, both included.
- That belongs to the split. At any other, even on the same feature, 0 is an ordinary number or a code.
- A refusal gives the threshold if both rows go the way that the threshold sends them. If one is a
  zero that goes the other way, it says `raising it` or `lowering it`, `to zero` or `from zero`.

### Categories
- A split whose `decision_type` is 1, 3, 5, 7, 9 or 11 is categorical. Its threshold is the number of
  one of its tree's sets. Codes in that set go left, and other codes and missing values go right.
- A feature is categorical if a categorical split uses it, or its `feature_infos` entry is integers
  joined by colons. One integer alone counts.
- A model that has a categorical feature is refused if any tree's sets are malformed. `num_cat` sets
  need `num_cat` + 1 boundaries, which start at 0, never fall and end at the number of 32-bit words.
  A set may be empty, shared or unused.
- Such a model is also refused if it has `feature_infos` without exactly one entry for each feature,
  since its labels could then go to the wrong features.
- A categorical feature can't have a constraint or a numeric split. The lowest feature that has
  either is named, for its constraint if it has both. That's checked first, then labels, then falls.
- A `pandas_categorical:` line counts anywhere below the header. It has to be the only one, and to hold
  null or lists of distinct strings, numbers or booleans, even if the lists won't be used.
- A categorical model that's cut short after its trees is refused for that before any other fault,
  unless it isn't UTF-8, or its header or a tree can't be read. A line of spaces isn't an empty one.
- With one list for each categorical feature, the model is served by label, and otherwise by code.
  By label, it's refused if a split's set holds a code that has no label.
- By label, a cell is null or one of its feature's labels. Case matters, and 20 equals 20.0 but not
  "20". By code, it's null or a whole number, 0 or more, however large.
- A number matches a label only by its exact decimal value. So 0.10000000000000001 isn't the label
  0.1, and 1.0000000000000000001 isn't a code. A label of over 1 GiB of digits has to be sent as written.
- The first bad row is reported: its wrong width, or else its lowest bad feature. A list or an object
  is a wrong cell like any other. But a line is a bad request if any object in it repeats a name, or
  it's nested more than 10,000 deep.
