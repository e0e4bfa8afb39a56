# Reviews

## 2027-01-07, of bf80eba

### Bug: a file that's cut short loses its labels, and is served with other categories' scores

    $ sed '/^end of parameters/,$d' examples/premium.txt > m
    $ echo '{"model":"m","rows":[[null,0,1,null],[null,0,20,null]]}' | tmp/main serve m
    m: accepted: 2 trees; increasing: claims; nothing decreasing; categorical by code: region, group, garage
    {"scores":[300.5,200.5]}

The whole file gives `[207,300.5]`. Here group 1 gets group 20's score, and the unknown group 7 is
scored too, as 200.5. The only sign is `by code` in the verdict, and callers don't see that.
`head -c -70 examples/premium.txt`, which ends in `pandas_catego`, does the same. In another model I
tried every cut, and each one from `end of trees` to just before that line's colon did it. It's silent
when the labels are whole numbers. String labels get `not a code`.

**The right answer** is a refusal, as for a cut inside the trees or inside the lists. These two files
visibly stop part of the way through, and NOTES.md says that a malformed file is refused, that a label
is scored only as its own code, and that an unknown label is never scored. The ticket on categories
does say that a file with no such line is served by code, so a cut that leaves a complete file is
question 2 below, and not part of this bug.

### For the owner to decide
README.md or NOTES.md allows each of these. I saw each one happen, and each could hurt a user.

1. **Should a model be served if its lists of labels can't be matched to its features?** Take a
   feature `band`, with the labels 1, 2 and 3, where band 2 should score 100 and the others 500. If
   another categorical column was plain integers, or another `category` column never varied, the
   whole model is served by code. Callers who send bands 1 and 2 then get `[100,500]`, the wrong way
   round, with no error. An ordered category that was trained as a number also takes its labels as
   codes, and the verdict doesn't mention it. If the counts agree by chance, labels go to the wrong
   feature, and the verdict says `by label`.
2. **Should a lost `pandas_categorical:` line be noticed?** A file that's cut just before that line
   gives the same wrong scores as in the bug, and looks like one that never had labels. Nor is a
   changed digit noticed: 580 to 500 in credit.txt turns 567.5 into 487.5.
3. **Should constraints cover zeros that are taken as missing?** This is the open question in NOTES.md.
   One split of type 4 at 50,000 on an increasing income gets a model refused. So does one of type 6
   at -1, for a fall from negative incomes, though `feature_infos` says `[0:250000]`. Both falls are
   real, but the ticket's teams may still have to retrain.
4. **May a score fall when a missing value is filled in?** An accepted model scored 8 for an
   increasing feature of `null`, and 2 for 1. So an applicant can lose by reporting an income.
5. **Should a model that declares no constraints pass `check`?** It exits with 0, so a pipeline that
   only reads the exit code passes a model whose team forgot to declare them.
6. **May a crash at start-up end the server?** Of 150 starts with three models, in which I killed the
   library at a random moment, 8 ended with 101 and served nothing. The rest gave the right scores.
7. **Should a library that hangs be given up on?** With it stopped, a one-row batch had no answer
   after 30 s, and nor had the requests behind it.

### Tried, with nothing wrong
- 4,500 random models against a brute-force check in Python, with every decision type, codes and
  labels, tied leaves, and thresholds at the infinities and at and beside both ends of zero. Every
  verdict agreed. So did the scores of the 2,370 that were accepted, in batches of 1 to 600, and the
  words of each of the 2,130 refusals led to a real fall.
- 50 odd cells, each as a number, a code and a label, such as halfway cases, 200,000 digits, huge
  exponents and deep nesting. Malformed requests among good ones, and an answer sent as a request.
- Files with CRLF, a byte-order mark, or names that look like fields; links, a folder, a missing file,
  and closed or full streams. Of two files joined by `cat`, the second is ignored if it has no
  constraints, and otherwise the whole is refused.
- 25 trees of about 131,072 leaves in long chains (0.3 s at most), 50,000 trees in a 680 MB file (18 s),
  200,000 features, a million labels, and a request of 555 MB (14 s, 8 GB). 1,000 trees that split on
  five-digit codes make a file of 1.5 GB, which took 32 s.
- 1,500 kills of the library between batches, small limits on its memory, and 150,000 requests with no
  growth in memory. The server does keep each refused file's bytes: 1.4 GB for 100 files of 14 MB.

No file from LightGBM itself was to hand, so none has been tried yet.

## 2027-01-07, a second review, of 52d922c

The bug above is still there. This review looked where that one didn't, and found two more.

### Bug 1: after a new release is built in place, the next crash loses the models for good

1. Run `stet release -o out/scorer`, as README.md says, and start `out/scorer serve examples/credit.txt`.
2. Leave it running, and use the same command to release a version whose Rust differs. I used bf064f6.
   The server still answers `[[30000,0,22]]` with `{"scores":[567.5]}`.
3. Kill the library's process once, as test/crash.py does, and send that row again.

It got `{"error":"the tree library failed"}`, and so did each of 60 requests over the next minute. The
server stayed up, so nothing that watches for an exit would restart it, and it exited with 0 when its
input ended. Moving or deleting out/ in step 2 does the same. Copying the same build over it doesn't.

**The right answer** is 567.5. Rule 6 of NOTES.md says that the models survive a crash, with one
exception, at start-up. Nothing warns against building while a server runs, and the failure only comes
with the next crash, which may be days later.

### Bug 2: a wide model with a large category code takes minutes to load

    $ cat wide.py
    import sys
    width, code = int(sys.argv[1]), 20270107
    print("tree\nversion=v4\nnum_class=1\nnum_tree_per_iteration=1")
    print(f"max_feature_idx={width - 1}\nfeature_names=" + " ".join(f"f{n}" for n in range(width)))
    print("Tree=0\nnum_leaves=2\nnum_cat=1\nsplit_feature=0\nthreshold=0\ndecision_type=1")
    print(f"left_child=-1\nright_child=-2\nleaf_value=1 2\ncat_boundaries=0 {code // 32 + 1}")
    print("cat_threshold=" + "0 " * (code // 32) + f"{1 << code % 32}\nend of trees")
    $ python3 wide.py 1000 > m; time tmp/main check m

This file is 1.3 MB, with one split and no constraints. It's accepted after **269 s**, and a release is
no quicker. With 100 features it takes 26 s, and with 1 it takes 0.4 s.

A likelier model does it too: 20 trees of 31 leaves, with a tenth of their splits on a feature of 40
codes from 40,000,000 up, as branch or product numbers might be. That took 4 s with 20 features, and
**160 s** with the same trees and 2,000 features. With codes from 1,000,000 up, it was 0.1 s and 4 s.

**The right answer** is the same verdict in seconds. README.md says that the time grows with the highest
code, but here it's multiplied by the number of features, even those that no split uses. `serve` answers
for none of its models until all are loaded.

### For the owner to decide
I saw each of these happen. The numbers go on from the list above.

8. **Should one large batch be able to take this much memory?** README.md says about 10 times its size,
   or 20 with categories. Rows of zeros, like the ticket's sparse data, take twice that. A request of
   101 MB took 1.9 GB with the library's share, and 4.7 GB for a model with one categorical feature.
   With `STET_MEMORY` at 1 GB, the second still took 3.9 GB, and was then answered with
   `the tree library failed`.
9. **Should the server outlive the helper that starts the library?** That's the second process named
   `scorer`, between the server and the library. After `kill -9` of it, the next request ended the
   server with 101 and got no answer. It took no notice of six other signals.

### Tried, with nothing wrong
- 259,032 spellings of numbers on, beside and halfway past random thresholds of every size, for a numeric
  and a categorical model. Each reached the right leaf, and its score was printed exactly. 60,000
  spellings of codes and of labels, such as `1.50E+001`, agreed with exact fractions.
- 120,000 damaged copies of the examples. None caused a crash, and each got the same verdict as before
  the ticket (bf064f6), unless that was the refusal of zero as missing. An ordinary model of 1,000 trees
  got the same scores as then, about as fast.
- 5,099 crashes of the library at random moments, by four signals, while six models served 7,188
  batches. 114 got `the tree library failed`, and all the others got the right scores.
- 32 of the deepest trees in a release, leaning left or right, with each kind of split and all three
  mixed. 1,000 trees on three features of 2,000 categories (1.6 s). A batch of 270 million cells.
- 20,000 models in one server, odd file names, and models read from pipes. Pauses of over three minutes
  inside a model's file, inside a request, and before an answer was read. A non-blocking socket as both
  streams.
- Odd feature names. A file is refused if a name has a tab inside it, or if a Latin-1 byte is in its
  parameters. I couldn't check whether LightGBM writes either.
