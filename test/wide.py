#!/usr/bin/env python3
"""Checks that features which no split uses add little to the time that a model takes to load."""
import os, random, subprocess, time
from model_files import Codes, write_model


def stump(feature, code=None):
    """A tree of one split, by a set of one code, or else by a threshold."""
    return (feature, 0 if code is None else Codes([code]), False, 1, 2)


def run(command, input=""):
    done = subprocess.run([os.environ["PROGRAM"], command, "m"], input=input, capture_output=True, text=True, timeout=20)
    assert done.returncode == 0, done
    return done.stdout


def load_seconds(width, trees):
    """The best of three, since other scripts run beside this one."""
    write_model("m", width, trees)
    times = []
    for _ in range(3):
        start = time.monotonic()
        run("check")
        times.append(time.monotonic() - start)
    return min(times)


for code in [1_000_000, 20_270_107]:
    narrow, wide = (load_seconds(width, [stump(0, code)]) for width in [1, 1000])
    print(f"the code {code:,}: {narrow:.2f} s with 1 feature, and {wide:.2f} s with 1,000")
    assert wide < 2 * narrow + 0.5
    rows = ",".join(f"[{cell}{',0' * 999}]" for cell in [code, code - 1, code + 1, "null"])
    assert run("serve", '{"model":"m","rows":[%s]}' % rows) == '{"scores":[1,2,2,2]}\n'

# Whatever the trees are, unused features cost about what they do in a model that has no trees.
UNUSED = 200_000
alone = load_seconds(UNUSED, [])
rng = random.Random(1)
for tree_count, used, coded, highest_code in [
    (100_000, 10, 0, 0),
    (20_000, 1000, 500, 2000),
    (200, 10, 1, 10_000_000),
    (100, 100, 100, 1_000_000),
    (1, 1, 1, 100_000_000),
]:
    # The first `coded` features are categorical.
    features = [number % used for number in range(tree_count)]
    trees = [stump(at, rng.randrange(highest_code) if at < coded else None) for at in features]
    narrow, wide = load_seconds(used, trees), load_seconds(used + UNUSED, trees)
    print(f"{tree_count:,} trees, codes below {highest_code:,}: {narrow:.2f} s, then {wide:.2f} s ({alone:.2f} s alone)")
    assert wide < 2 * (narrow + alone) + 0.5
