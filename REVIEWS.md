# Reviews

## 2027-01-07, of bf80eba

### Bug: a file that's cut short loses its labels, and is served with other categories' scores

    $ sed '/^end of parameters/,$d' examples/premium.txt > m
    $ echo '{"model":"m","rows":[[null,0,1,null],[null,0,20,null]]}' | tmp/main serve m
    m: accepted: 2 trees; increasing: claims; nothing decreasing; categorical by code: region, group, garage
    {"scores":[300.5,200.5]}

The whole file gives `[207,300.5]`. Here group 1 gets group 20's score, and the unknown group 7 is
scored too, as 200.5. The only sign is `by code` in the verdict, and callers don't see that.
`head -c -70 examples/premium.txt`, which ends in `pandas_catego`, does the same. In another model I
tried every cut, and each one from `end of trees` to just before that line's colon did it. It's silent
when the labels are whole numbers. String labels get `not a code`.

**The right answer** is a refusal, as for a cut inside the trees or inside the lists. These two files
visibly stop part of the way through, and NOTES.md says that a malformed file is refused, that a label
is scored only as its own code, and that an unknown label is never scored. The ticket on categories
does say that a file with no such line is served by code, so a cut that leaves a complete file is
question 2 below, and not part of this bug.

### For the owner to decide
README.md or NOTES.md allows each of these. I saw each one happen, and each could hurt a user.

1. **Should a model be served if its lists of labels can't be matched to its features?** Take a
   feature `band`, with the labels 1, 2 and 3, where band 2 should score 100 and the others 500. If
   another categorical column was plain integers, or another `category` column never varied, the
   whole model is served by code. Callers who send bands 1 and 2 then get `[100,500]`, the wrong way
   round, with no error. An ordered category that was trained as a number also takes its labels as
   codes, and the verdict doesn't mention it. If the counts agree by chance, labels go to the wrong
   feature, and the verdict says `by label`.
2. **Should a lost `pandas_categorical:` line be noticed?** A file that's cut just before that line
   gives the same wrong scores as in the bug, and looks like one that never had labels. Nor is a
   changed digit noticed: 580 to 500 in credit.txt turns 567.5 into 487.5.
3. **Should constraints cover zeros that are taken as missing?** This is the open question in NOTES.md.
   One split of type 4 at 50,000 on an increasing income gets a model refused. So does one of type 6
   at -1, for a fall from negative incomes, though `feature_infos` says `[0:250000]`. Both falls are
   real, but the ticket's teams may still have to retrain.
4. **May a score fall when a missing value is filled in?** An accepted model scored 8 for an
   increasing feature of `null`, and 2 for 1. So an applicant can lose by reporting an income.
5. **Should a model that declares no constraints pass `check`?** It exits with 0, so a pipeline that
   only reads the exit code passes a model whose team forgot to declare them.
6. **May a crash at start-up end the server?** Of 150 starts with three models, in which I killed the
   library at a random moment, 8 ended with 101 and served nothing. The rest gave the right scores.
7. **Should a library that hangs be given up on?** With it stopped, a one-row batch had no answer
   after 30 s, and nor had the requests behind it.

### Tried, with nothing wrong
- 4,500 random models against a brute-force check in Python, with every decision type, codes and
  labels, tied leaves, and thresholds at the infinities and at and beside both ends of zero. Every
  verdict agreed. So did the scores of the 2,370 that were accepted, in batches of 1 to 600, and the
  words of each of the 2,130 refusals led to a real fall.
- 50 odd cells, each as a number, a code and a label, such as halfway cases, 200,000 digits, huge
  exponents and deep nesting. Malformed requests among good ones, and an answer sent as a request.
- Files with CRLF, a byte-order mark, or names that look like fields; links, a folder, a missing file,
  and closed or full streams. Of two files joined by `cat`, the second is ignored if it has no
  constraints, and otherwise the whole is refused.
- 25 trees of about 131,072 leaves in long chains (0.3 s at most), 50,000 trees in a 680 MB file (18 s),
  200,000 features, a million labels, and a request of 555 MB (14 s, 8 GB). 1,000 trees that split on
  five-digit codes make a file of 1.5 GB, which took 32 s.
- 1,500 kills of the library between batches, small limits on its memory, and 150,000 requests with no
  growth in memory. The server does keep each refused file's bytes: 1.4 GB for 100 files of 14 MB.

No file from LightGBM itself was to hand, so none has been tried yet.
