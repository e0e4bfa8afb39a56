#!/usr/bin/env python3
"""Crashes the tree library under the built server, and checks that every answer stays the same."""
import json, os, pathlib, shutil, signal, subprocess, time

EXAMPLES = pathlib.Path(__file__).resolve().parent.parent / "examples"
ROWS = [[30000, 0, 22], [95000, None, 40]]
SCORES = {"credit.txt": [567.5, 661.25], "other.txt": [487.5, 661.25]}
signal.alarm(120)


def library_of(pid):
    """The library's process is the last in the chain of the server's descendants."""
    lists = pathlib.Path(f"/proc/{pid}/task").glob("*/children")
    children = [int(child) for path in lists for child in path.read_text().split()]
    return library_of(children[0]) if children else pid


def signal_library(kind):
    pid = library_of(server.pid)
    assert ".foreign" in os.readlink(f"/proc/{pid}/exe"), "that isn't the library"
    os.kill(pid, kind)
    return pid


def send(model):
    print(json.dumps({"model": model, "rows": ROWS}), file=server.stdin, flush=True)


def expect_scores(model):
    answer = server.stdout.readline()
    assert answer and json.loads(answer) == {"scores": SCORES[model]}, answer


def expect_both_models():
    for model in SCORES:
        send(model)
        expect_scores(model)


credit = (EXAMPLES / "credit.txt").read_text()
pathlib.Path("credit.txt").write_text(credit)
os.mkfifo("other.txt")
command = [os.environ["PROGRAM"], "serve", *SCORES]
server = subprocess.Popen(command, stdin=subprocess.PIPE, stdout=subprocess.PIPE, text=True)

# The library dies between two loads. The server opens the pipe once it has loaded the first model.
with open("other.txt", "w") as pipe:
    pid = signal_library(signal.SIGKILL)
    while os.path.exists(f"/proc/{pid}"):
        time.sleep(0.01)
    pipe.write(credit.replace("580", "500"))
expect_both_models()

# What's on the disk now was never checked, so a reload mustn't pick it up.
shutil.copy(EXAMPLES / "unfair.txt", "credit.txt")
os.remove("other.txt")

# The library dies between batches, with and without time for the server to notice.
for pause in [0.2, 0] * 10:
    signal_library(signal.SIGKILL)
    time.sleep(pause)
    expect_both_models()

# It dies with a batch in hand. Stopping it first keeps it from answering too soon.
for model in SCORES:
    pid = signal_library(signal.SIGSTOP)
    send(model)
    time.sleep(0.2)
    os.kill(pid, signal.SIGKILL)
    expect_scores(model)
    expect_both_models()

server.stdin.close()
assert server.wait() == 0
