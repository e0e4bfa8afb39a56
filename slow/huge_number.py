#!/usr/bin/env python3
"""Sends the built server a number of over 1 GiB, as a code and as a label. It needs about 6 GB."""
import json, os, pathlib, subprocess

EXAMPLES = pathlib.Path(__file__).resolve().parent.parent / "examples"
huge = "1" * ((1 << 30) + 1)
for model, row, expected in [
    ("regions.txt", "[50000,%s]", {"scores": [450.25]}),
    ("premium.txt", "[null,0,%s,null]", {"error": "row 0, feature 2 (group): not a label"}),
]:
    request = '{"model":"%s","rows":[%s]}' % (model, row % huge)
    command = [os.path.abspath(os.environ["PROGRAM"]), "serve", model]
    done = subprocess.run(command, input=request, cwd=EXAMPLES, capture_output=True, text=True, timeout=300)
    assert done.returncode == 0 and json.loads(done.stdout) == expected, done.stderr
