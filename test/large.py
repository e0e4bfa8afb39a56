#!/usr/bin/env python3
"""Runs the built program on a large ensemble and batch, and on trees that are hard to check."""
import gc, json, os, random, subprocess, time

WIDTH = 50
SIGNS = [1, -1] * 5 + [0] * (WIDTH - 10)
REGION, BITS = 30, [1 << code for code in range(2000)]
rng = random.Random(1)
gc.disable()  # Collecting would take longer than building the deepest trees does.

# A tree is a leaf's value, or (feature, threshold, whether missing goes left, left, right).
# A categorical split has a set in place of its threshold, as a Codes. A split that takes zero as
# missing has a Sparse.


class Sparse(float):
    """The threshold of a split that takes zero as missing."""


class Codes(int):
    """A set of codes, with a bit for each."""

    def words(self):
        return [self >> start & 0xFFFFFFFF for start in range(0, self.bit_length(), 32)]


def grow(leaves, low, high):
    """Grows a monotone tree whose leaves are between low and high."""
    if leaves == 1:
        return rng.uniform(low, high)
    feature, left_leaves, middle = rng.randrange(WIDTH), rng.randint(1, leaves - 1), (low + high) / 2
    ranges = [(low, middle), (middle, high)][:: SIGNS[feature]] if SIGNS[feature] else [(low, high)] * 2
    left, right = grow(left_leaves, *ranges[0]), grow(leaves - left_leaves, *ranges[1])
    return (feature, rng.random(), rng.random() < 0.5, left, right)


def steps(feature, low, high, leaf):
    """A balanced tree that gives leaf(n) for each whole value n of a feature."""
    if high - low == 1:
        return leaf(low)
    middle = (low + high) // 2
    return (feature, middle - 0.5, True, steps(feature, low, middle, leaf), steps(feature, middle, high, leaf))


def chain(depth, feature, last):
    """Rises by one at each whole value of a feature, and then goes on to the tree `last`."""
    tree = last
    for n in reversed(range(depth)):
        tree = (feature, n + 0.5, True, float(n), tree)
    return tree


def regions(shares, codes, last):
    """A balanced tree that shares out the codes, and goes on to the tree `last` for each share."""
    if shares == 1:
        return last
    left, right = codes[: len(codes) // 2], codes[len(codes) // 2 :]
    below = [regions(count, part, last) for count, part in [(shares // 2, left), (shares - shares // 2, right)]]
    return (REGION, Codes(sum(BITS[code] for code in left)), False, *below)


def value(tree, row):
    while isinstance(tree, tuple):
        feature, threshold, missing_goes_left, left, right = tree
        if row[feature] is None or (isinstance(threshold, Sparse) and row[feature] == 0):
            tree = left if missing_goes_left else right
        elif isinstance(threshold, Codes):
            tree = left if threshold >> row[feature] & 1 else right
        else:
            tree = left if row[feature] <= threshold else right
    return tree


def tree_lines(tree):
    splits, leaves, pending = [], [], [(tree, [0], 0)]
    boundaries, words = [0], []
    while pending:
        node, parent, slot = pending.pop()
        if isinstance(node, tuple):
            parent[slot] = len(splits)
            splits.append([node[0], node[1], 10 if node[2] else 8, None, None])
            if isinstance(node[1], Sparse):
                splits[-1][2] -= 4
            if isinstance(node[1], Codes):
                splits[-1][1:3] = len(boundaries) - 1, 9
                words += node[1].words()
                boundaries.append(len(words))
            pending += [(node[4], splits[-1], 4), (node[3], splits[-1], 3)]
        else:
            parent[slot] = ~len(leaves)
            leaves.append(node)
    names = ["split_feature", "threshold", "decision_type", "left_child", "right_child"]
    fields = [*zip(names, zip(*splits)), ("leaf_value", leaves), ("num_leaves", [len(leaves)])]
    if words:
        fields += [("num_cat", [len(boundaries) - 1]), ("cat_boundaries", boundaries), ("cat_threshold", words)]
    return [field_line(*field) for field in fields]


def field_line(name, values):
    return f"{name}={' '.join(map(str, values))}"


def run(title, command, trees, input="", labels=None):
    lines = ["tree", "version=v4", "num_class=1", "num_tree_per_iteration=1", f"max_feature_idx={WIDTH - 1}"]
    lines += [field_line("feature_names", (f"f{n}" for n in range(WIDTH)))]
    lines += [field_line("monotone_constraints", SIGNS)]
    written = {}  # A tree that's repeated is only written out once, which is much quicker.
    for number, tree in enumerate(trees):
        if id(tree) not in written:
            written[id(tree)] = tree_lines(tree)
        lines += [f"Tree={number}", *written[id(tree)]]
    with open("m", "w") as file:
        file.write("\n".join(lines + ["end of trees", f"pandas_categorical:{json.dumps(labels)}"]))
    start = time.monotonic()
    done = subprocess.run([os.environ["PROGRAM"], command, "m"], input=input, capture_output=True, text=True, timeout=120)
    print(f"{title}: {time.monotonic() - start:.2f} s")
    return done.stdout


def expect_verdict(title, trees, start):
    verdict = run(title, "check", trees)
    assert verdict.startswith(f"m: {start}"), verdict


trees = [grow(255, -1.0, 1.0) for _ in range(1000)]
expect_verdict("1,000 trees of 255 leaves", trees, "accepted: 1,000 trees")
expect_verdict("the same, and a bad one", trees + [(1, 0.0, True, 1.0, 2.0)], "refused: tree 1000, split 0, feature 1 ")

rows = [[None if rng.random() < 0.1 else round(rng.random(), 4) for _ in range(WIDTH)] for _ in range(100_000)]
sample = rng.sample(range(len(rows)), 200)
batches = [rows] + [[rows[at]] for at in sample]
requests = "".join(json.dumps({"model": "m", "rows": batch}) + "\n" for batch in batches)
whole, *alone = [json.loads(line)["scores"] for line in run("100,000 rows", "serve", trees, requests).splitlines()]
assert len(whole) == len(rows) and alone == [[whole[at]] for at in sample]
for at in sample:
    total = 0.0
    for tree in trees:
        total += value(tree, rows[at])
    assert whole[at] == total

# LightGBM allows 131,072 leaves. These overlap in value, so the check has to compare them in pairs.
grid = steps(0, 0, 512, lambda a: steps(20, 0, 256, lambda b: a + 1000.0 * b))
expect_verdict("a tree of 131,072 leaves", [grid], "accepted")

# The check has to reach the bottom of these: from the root, and on either side of a split.
expect_verdict("the deepest tree", [chain(131_071, 0, 131_069.5)], "refused: tree 0, split 131070,")
expect_verdict("deep before a split", [(0, 0.0, True, chain(131_070, 20, 2e6), 1e6)], "refused: tree 0, split 0,")
expect_verdict("deep after a split", [(0, 0.0, True, 0.0, chain(131_070, 20, -1.0))], "refused: tree 0, split 0,")

# A deeper tree could overflow the check's stack, and take the other models down with it.
for leaves in [131_073, 3_000_000]:
    too_deep = chain(leaves - 1, 0, float(leaves))
    expect_verdict(f"a chain of {leaves:,} leaves", [too_deep], f"refused: tree 0: it has {leaves} leaves, but")


def priced_by_region():
    """Rises with feature 0 for every row, but the leaves overlap, so they're compared in pairs."""
    cheap = Codes(rng.getrandbits(2000))
    before = regions(64, rng.sample(range(2000), 2000), (REGION, cheap, False, 0.0, 2.0))
    after = regions(63, rng.sample(range(2000), 2000), (REGION, cheap, False, 1.0, 3.0))
    return (0, rng.random(), True, before, after)


# There are 2,000 categories, and most splits have a set of 63 words.
trees = [priced_by_region() for _ in range(20)] * 50
expect_verdict("1,000 trees of 2,000 categories", trees, "accepted: 1,000 trees")
labels = [f"region {code}" for code in range(2000)]
rows = rows[:10_000]
for row in rows:
    row[REGION] = None if rng.random() < 0.1 else rng.randrange(2000)
sent = [[*row[:REGION], None if row[REGION] is None else labels[row[REGION]], *row[REGION + 1 :]] for row in rows]
request = json.dumps({"model": "m", "rows": sent})
scores = json.loads(run("1,000 trees of 2,000 labels, and 10,000 rows", "serve", trees, request, [labels]))["scores"]
assert len(scores) == len(rows)
for row, score in zip(rows[:200], scores):
    assert score == sum(value(tree, row) for tree in trees)


def code_chain(depth, last):
    """Sets one code after another apart, and then goes on to the tree `last`."""
    tree = last
    for n in reversed(range(depth)):
        tree = (REGION, Codes(BITS[n % 64]), False, 0.0, tree)
    return tree


# The check has to reach the bottom of chains of sets, too.
expect_verdict("the deepest sets", [code_chain(131_070, (0, 0.0, True, 1.0, 0.0))], "refused: tree 0, split 131070,")
expect_verdict("sets before a split", [(0, 0.0, True, code_chain(131_070, 2.0), 1.0)], "refused: tree 0, split 0,")
expect_verdict("sets after a split", [(0, 0.0, True, 0.0, code_chain(131_070, -1.0))], "refused: tree 0, split 0,")


def sparse(tree):
    """Takes zero as missing at each split. A declared feature's zeros stay on their own side."""
    if not isinstance(tree, tuple):
        return tree
    feature, threshold, missing_goes_left, left, right = tree
    return (feature, Sparse(threshold), missing_goes_left or SIGNS[feature] != 0, sparse(left), sparse(right))


trees = [sparse(grow(255, -1.0, 1.0)) for _ in range(20)] * 50
expect_verdict("1,000 trees that take zero as missing", trees, "accepted: 1,000 trees")
rows = [[0 if rng.random() < 0.5 else round(rng.random(), 4) for _ in range(WIDTH)] for _ in range(10_000)]
rows += [[cell or None for cell in row] for row in rows]
scores = json.loads(run("the same, and 20,000 rows", "serve", trees, json.dumps({"model": "m", "rows": rows})))["scores"]
assert len(scores) == len(rows) and scores[:10_000] == scores[10_000:]
for row, score in zip(rows[:200], scores):
    assert score == sum(value(tree, row) for tree in trees)
expect_verdict("131,072 leaves that take zero as missing", [sparse(grid)], "accepted")


def zero_chain(depth, last):
    """Sends zero on to the tree `last`, past the numbers on both sides of it."""
    tree = last
    for n in reversed(range(depth)):
        tree = (20, Sparse(n + 0.5), False, 0.0, tree)
    return tree


# The check has to reach the bottom of these chains, too.
from_zero = (0, Sparse(5), False, 0.0, 1.0)
expect_verdict("the deepest zeros", [zero_chain(131_070, from_zero)], "refused: tree 0, split 131070,")
expect_verdict("zeros before a split", [(0, 0.0, True, zero_chain(131_070, 2.0), 1.0)], "refused: tree 0, split 0,")
expect_verdict("zeros after a split", [(0, 0.0, True, 0.0, zero_chain(131_070, -1.0))], "refused: tree 0, split 0,")
