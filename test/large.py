#!/usr/bin/env python3
"""Runs the built program on a large ensemble and batch, and on trees that are hard to check."""
import gc, json, os, random, subprocess, time
from model_files import Codes, Sparse, chain, write_model

WIDTH = 50
SIGNS = [1, -1] * 5 + [0] * (WIDTH - 10)
REGION = 30
rng = random.Random(1)
gc.disable()  # Collecting would take longer than building the deepest trees does.


def grow(leaves, low, high):
    """Grows a monotone tree whose leaves are between low and high."""
    if leaves == 1:
        return rng.uniform(low, high)
    feature, left_leaves, middle = rng.randrange(WIDTH), rng.randint(1, leaves - 1), (low + high) / 2
    ranges = [(low, middle), (middle, high)][:: SIGNS[feature]] if SIGNS[feature] else [(low, high)] * 2
    left, right = grow(left_leaves, *ranges[0]), grow(leaves - left_leaves, *ranges[1])
    return (feature, rng.random(), rng.random() < 0.5, left, right)


def steps(feature, low, high, leaf):
    """A balanced tree that gives leaf(n) for each whole value n of a feature."""
    if high - low == 1:
        return leaf(low)
    middle = (low + high) // 2
    return (feature, middle - 0.5, True, steps(feature, low, middle, leaf), steps(feature, middle, high, leaf))


def rising(feature):
    """The links of a chain that rises by one at each whole value of a feature."""
    return lambda n: (feature, n + 0.5, True, float(n))


def by_code(n):
    """A link of a chain that sets one code after another apart."""
    return (REGION, Codes([n % 64]), False, 0.0)


def by_zero(n):
    """A link of a chain that sends zero on, past the numbers on both sides of it."""
    return (20, Sparse(n + 0.5), False, 0.0)


def regions(shares, codes, last):
    """A balanced tree that shares out the codes, and goes on to the tree `last` for each share."""
    if shares == 1:
        return last
    left, right = codes[: len(codes) // 2], codes[len(codes) // 2 :]
    below = [regions(count, part, last) for count, part in [(shares // 2, left), (shares - shares // 2, right)]]
    return (REGION, Codes(left), False, *below)


def priced_by_region():
    """Rises with feature 0 for every row, but the leaves overlap, so they're compared in pairs."""
    bits = rng.getrandbits(2000)
    cheap = Codes(code for code in range(2000) if bits >> code & 1)
    before = regions(64, rng.sample(range(2000), 2000), (REGION, cheap, False, 0.0, 2.0))
    after = regions(63, rng.sample(range(2000), 2000), (REGION, cheap, False, 1.0, 3.0))
    return (0, rng.random(), True, before, after)


def sparse(tree):
    """Takes zero as missing at each split. A declared feature's zeros stay on their own side."""
    if not isinstance(tree, tuple):
        return tree
    feature, threshold, missing_goes_left, left, right = tree
    return (feature, Sparse(threshold), missing_goes_left or SIGNS[feature] != 0, sparse(left), sparse(right))


def value(tree, row):
    while isinstance(tree, tuple):
        feature, threshold, missing_goes_left, left, right = tree
        if row[feature] is None or (isinstance(threshold, Sparse) and row[feature] == 0):
            tree = left if missing_goes_left else right
        elif isinstance(threshold, Codes):
            tree = left if row[feature] in threshold else right
        else:
            tree = left if row[feature] <= threshold else right
    return tree


def plain_score(trees, row):
    total = 0.0
    for tree in trees:
        total += value(tree, row)
    return total


def run(title, command, trees, input="", labels=None):
    write_model("m", WIDTH, trees, SIGNS, labels)
    start = time.monotonic()
    done = subprocess.run([os.environ["PROGRAM"], command, "m"], input=input, capture_output=True, text=True, timeout=120)
    print(f"{title}: {time.monotonic() - start:.2f} s")
    return done.stdout


def expect_verdict(title, trees, start):
    verdict = run(title, "check", trees)
    assert verdict.startswith(f"m: {start}"), verdict


def serve(title, trees, batches, labels=None):
    """Returns each batch's scores."""
    requests = "".join(json.dumps({"model": "m", "rows": rows}) + "\n" for rows in batches)
    return [json.loads(line)["scores"] for line in run(title, "serve", trees, requests, labels).splitlines()]


def random_rows(count, blank, chance):
    """Each cell is `blank` by that chance, and otherwise a number from 0 to 1."""
    return [[blank if rng.random() < chance else round(rng.random(), 4) for _ in range(WIDTH)] for _ in range(count)]


def test_numbers():
    trees = [grow(255, -1.0, 1.0) for _ in range(1000)]
    expect_verdict("1,000 trees of 255 leaves", trees, "accepted: 1,000 trees")
    expect_verdict("the same, and a bad one", trees + [(1, 0.0, True, 1.0, 2.0)], "refused: tree 1000, split 0, feature 1 ")

    rows = random_rows(100_000, None, 0.1)
    sample = rng.sample(range(len(rows)), 200)
    whole, *alone = serve("100,000 rows", trees, [rows] + [[rows[at]] for at in sample])
    assert len(whole) == len(rows) and alone == [[whole[at]] for at in sample]
    for at in sample:
        assert whole[at] == plain_score(trees, rows[at])


def test_categories():
    """There are 2,000 categories, and most splits have a set of 63 words."""
    trees = [priced_by_region() for _ in range(20)] * 50
    expect_verdict("1,000 trees of 2,000 categories", trees, "accepted: 1,000 trees")

    labels = [f"region {code}" for code in range(2000)]
    rows = random_rows(10_000, None, 0.1)
    for row in rows:
        row[REGION] = None if rng.random() < 0.1 else rng.randrange(2000)
    sent = [[*row[:REGION], None if row[REGION] is None else labels[row[REGION]], *row[REGION + 1 :]] for row in rows]
    [scores] = serve("1,000 trees of 2,000 labels, and 10,000 rows", trees, [sent], [labels])
    assert len(scores) == len(rows)
    assert scores[:200] == [plain_score(trees, row) for row in rows[:200]]


def test_zeros():
    trees = [sparse(grow(255, -1.0, 1.0)) for _ in range(20)] * 50
    expect_verdict("1,000 trees that take zero as missing", trees, "accepted: 1,000 trees")

    with_zeros = random_rows(10_000, 0, 0.5)
    with_nulls = [[cell or None for cell in row] for row in with_zeros]
    [scores] = serve("the same, and 20,000 rows", trees, [with_zeros + with_nulls])
    assert len(scores) == 20_000 and scores[:10_000] == scores[10_000:]
    assert scores[:200] == [plain_score(trees, row) for row in with_zeros[:200]]


def test_most_leaves():
    """LightGBM allows 131,072 leaves. These overlap in value, so the check has to compare them in pairs."""
    grid = steps(0, 0, 512, lambda a: steps(20, 0, 256, lambda b: a + 1000.0 * b))
    expect_verdict("a tree of 131,072 leaves", [grid], "accepted")
    expect_verdict("131,072 leaves that take zero as missing", [sparse(grid)], "accepted")


def test_deepest_trees():
    """The check has to reach the bottom of each kind of chain: from the root, and on either side of a split."""
    for kind, deepest, link in [
        ("numbers", chain(131_071, rising(0), 131_069.5), rising(20)),
        ("sets", chain(131_070, by_code, (0, 0.0, True, 1.0, 0.0)), by_code),
        ("zeros", chain(131_070, by_zero, (0, Sparse(5), False, 0.0, 1.0)), by_zero),
    ]:
        before = (0, 0.0, True, chain(131_070, link, 2e6), 1e6)
        after = (0, 0.0, True, 0.0, chain(131_070, link, -1.0))
        expect_verdict(f"the deepest {kind}", [deepest], "refused: tree 0, split 131070,")
        expect_verdict(f"{kind} before a split", [before], "refused: tree 0, split 0,")
        expect_verdict(f"{kind} after a split", [after], "refused: tree 0, split 0,")


def test_too_deep():
    """A deeper tree could overflow the check's stack, and take the other models down with it."""
    for leaves in [131_073, 3_000_000]:
        too_deep = chain(leaves - 1, rising(0), float(leaves))
        expect_verdict(f"a chain of {leaves:,} leaves", [too_deep], f"refused: tree 0: it has {leaves} leaves, but")


test_numbers()
test_categories()
test_zeros()
test_most_leaves()
test_deepest_trees()
test_too_deep()
