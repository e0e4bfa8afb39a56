#!/usr/bin/env python3
"""Runs the built program on a large ensemble and batch, and on trees that are hard to check."""
import gc, json, os, random, subprocess, time

WIDTH = 50
SIGNS = [1, -1] * 5 + [0] * (WIDTH - 10)
rng = random.Random(1)
gc.disable()  # Collecting would take longer than building the deepest trees does.

# A tree is a leaf's value, or (feature, threshold, whether missing goes left, left, right).


def grow(leaves, low, high):
    """Grows a monotone tree whose leaves are between low and high."""
    if leaves == 1:
        return rng.uniform(low, high)
    feature, left_leaves, middle = rng.randrange(WIDTH), rng.randint(1, leaves - 1), (low + high) / 2
    ranges = [(low, middle), (middle, high)][:: SIGNS[feature]] if SIGNS[feature] else [(low, high)] * 2
    left, right = grow(left_leaves, *ranges[0]), grow(leaves - left_leaves, *ranges[1])
    return (feature, rng.random(), rng.random() < 0.5, left, right)


def steps(feature, low, high, leaf):
    """A balanced tree that gives leaf(n) for each whole value n of a feature."""
    if high - low == 1:
        return leaf(low)
    middle = (low + high) // 2
    return (feature, middle - 0.5, True, steps(feature, low, middle, leaf), steps(feature, middle, high, leaf))


def chain(depth, feature, last):
    """Rises by one at each whole value of a feature, and then goes on to the tree `last`."""
    tree = last
    for n in reversed(range(depth)):
        tree = (feature, n + 0.5, True, float(n), tree)
    return tree


def value(tree, row):
    while isinstance(tree, tuple):
        feature, threshold, missing_goes_left, left, right = tree
        tree = left if (missing_goes_left if row[feature] is None else row[feature] <= threshold) else right
    return tree


def tree_lines(number, tree):
    splits, leaves, pending = [], [], [(tree, [0], 0)]
    while pending:
        node, parent, slot = pending.pop()
        if isinstance(node, tuple):
            parent[slot] = len(splits)
            splits.append([node[0], node[1], 10 if node[2] else 8, None, None])
            pending += [(node[4], splits[-1], 4), (node[3], splits[-1], 3)]
        else:
            parent[slot] = ~len(leaves)
            leaves.append(node)
    names = ["split_feature", "threshold", "decision_type", "left_child", "right_child"]
    fields = [*zip(names, zip(*splits)), ("leaf_value", leaves), ("num_leaves", [len(leaves)])]
    return [f"Tree={number}"] + [field_line(*field) for field in fields]


def field_line(name, values):
    return f"{name}={' '.join(map(str, values))}"


def run(title, command, trees, input=""):
    lines = ["tree", "version=v4", "num_class=1", "num_tree_per_iteration=1", f"max_feature_idx={WIDTH - 1}"]
    lines += [field_line("feature_names", (f"f{n}" for n in range(WIDTH)))]
    lines += [field_line("monotone_constraints", SIGNS)]
    lines += [line for number, tree in enumerate(trees) for line in tree_lines(number, tree)]
    with open("m", "w") as file:
        file.write("\n".join(lines + ["end of trees"]))
    start = time.monotonic()
    done = subprocess.run([os.environ["PROGRAM"], command, "m"], input=input, capture_output=True, text=True, timeout=120)
    print(f"{title}: {time.monotonic() - start:.2f} s")
    return done.stdout


def expect_verdict(title, trees, start):
    verdict = run(title, "check", trees)
    assert verdict.startswith(f"m: {start}"), verdict


trees = [grow(255, -1.0, 1.0) for _ in range(1000)]
expect_verdict("1,000 trees of 255 leaves", trees, "accepted: 1,000 trees")
expect_verdict("the same, and a bad one", trees + [(1, 0.0, True, 1.0, 2.0)], "refused: tree 1000, split 0, feature 1 ")

rows = [[None if rng.random() < 0.1 else round(rng.random(), 4) for _ in range(WIDTH)] for _ in range(100_000)]
sample = rng.sample(range(len(rows)), 200)
batches = [rows] + [[rows[at]] for at in sample]
requests = "".join(json.dumps({"model": "m", "rows": batch}) + "\n" for batch in batches)
whole, *alone = [json.loads(line)["scores"] for line in run("100,000 rows", "serve", trees, requests).splitlines()]
assert len(whole) == len(rows) and alone == [[whole[at]] for at in sample]
for at in sample:
    total = 0.0
    for tree in trees:
        total += value(tree, rows[at])
    assert whole[at] == total

# LightGBM allows 131,072 leaves. These overlap in value, so the check has to compare them in pairs.
grid = steps(0, 0, 512, lambda a: steps(20, 0, 256, lambda b: a + 1000.0 * b))
expect_verdict("a tree of 131,072 leaves", [grid], "accepted")

# The check has to reach the bottom of these: from the root, and on either side of a split.
expect_verdict("the deepest tree", [chain(131_071, 0, 131_069.5)], "refused: tree 0, split 131070,")
expect_verdict("deep before a split", [(0, 0.0, True, chain(131_070, 20, 2e6), 1e6)], "refused: tree 0, split 0,")
expect_verdict("deep after a split", [(0, 0.0, True, 0.0, chain(131_070, 20, -1.0))], "refused: tree 0, split 0,")

# A deeper tree could overflow the check's stack, and take the other models down with it.
for leaves in [131_073, 3_000_000]:
    too_deep = chain(leaves - 1, 0, float(leaves))
    expect_verdict(f"a chain of {leaves:,} leaves", [too_deep], f"refused: tree 0: it has {leaves} leaves, but")
