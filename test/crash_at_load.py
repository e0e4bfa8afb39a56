#!/usr/bin/env python3
"""Gives the built server files that really crash the library, by using up all of its memory."""
import json, os, pathlib, shutil, subprocess

LIBRARY_MB = 200
EXAMPLES = pathlib.Path(__file__).resolve().parent.parent / "examples"
shutil.copy(EXAMPLES / "credit.txt", "before.txt")
shutil.copy(EXAMPLES / "credit.txt", "after.txt")

# The library crashes as it's handed this one.
with open("huge.txt", "wb") as file:
    file.truncate((LIBRARY_MB + 1) << 20)

# It can hold this one, but crashes as it makes a list of the lines.
pathlib.Path("long.txt").write_text("x\n" * (LIBRARY_MB << 16))

names = ["before.txt", "huge.txt", "long.txt", "after.txt"]
requests = "".join(json.dumps({"model": name, "rows": [[30000, 0, 22]]}) + "\n" for name in names)
done = subprocess.run(
    [os.environ["PROGRAM"], "serve", *names],
    input=requests,
    env={**os.environ, "STET_FOREIGN_MB": str(LIBRARY_MB)},
    capture_output=True,
    text=True,
    timeout=120,
)
assert done.returncode == 0, (done.returncode, done.stderr)
assert [json.loads(line) for line in done.stdout.splitlines()] == [
    {"scores": [567.5]},
    {"error": "huge.txt wasn't loaded: the tree library failed"},
    {"error": "long.txt wasn't loaded: the tree library failed"},
    {"scores": [567.5]},
], done.stdout
