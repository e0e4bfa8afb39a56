#!/usr/bin/env python3
"""Crashes the tree library under the built server, and checks that every score stays the same."""
import json, os, pathlib, select, shutil, signal, subprocess, time
from model_files import chain, write_model
from processes import library_of

EXAMPLES = pathlib.Path(__file__).resolve().parent.parent / "examples"
ROWS = [[30000, 0, 22], [95000, None, 40]]
SCORES = {"credit.txt": [567.5, 661.25], "other.txt": [487.5, 661.25], "slow.txt": [30000, 50000]}
LABELED_ROWS = [["north", 0, 10, True], ["Zürich", 2, 1, False], ["south", 0, 20, None]]
SCORES["premium.txt"] = [103, 187, 300.5]
signal.alarm(120)


def signal_library(kind):
    pid = library_of(server.pid)
    assert ".foreign" in os.readlink(f"/proc/{pid}/exe"), "that isn't the library"
    os.kill(pid, kind)
    return pid


def send(model, rows=None):
    rows = rows or (LABELED_ROWS if model == "premium.txt" else ROWS)
    print(json.dumps({"model": model, "rows": rows}), file=server.stdin, flush=True)


def expect_scores(model):
    answer = server.stdout.readline()
    assert answer and json.loads(answer) == {"scores": SCORES[model]}, answer


def expect_every_model():
    for model in SCORES:
        send(model)
        expect_scores(model)


def cpu_seconds(pid):
    user, system = pathlib.Path(f"/proc/{pid}/stat").read_text().rpartition(")")[2].split()[11:13]
    return (int(user) + int(system)) / os.sysconf("SC_CLK_TCK")


def kill_until_answered(work_seconds):
    """Kills each of the library's processes once it has done that much work. Returns how many."""
    killed = set()
    while not select.select([server.stdout], [], [], 0.001)[0]:
        try:
            pid = library_of(server.pid)
            if ".foreign" in os.readlink(f"/proc/{pid}/exe") and cpu_seconds(pid) >= work_seconds:
                os.kill(pid, signal.SIGKILL)
                killed.add(pid)
        except (FileNotFoundError, ProcessLookupError):
            pass  # The last one has gone, and the next has yet to start.
    return len(killed)


def expect_failure():
    answer = server.stdout.readline()
    assert answer and json.loads(answer) == {"error": "the tree library failed"}, answer


credit = (EXAMPLES / "credit.txt").read_text()
pathlib.Path("credit.txt").write_text(credit)
premium = (EXAMPLES / "premium.txt").read_text()
pathlib.Path("premium.txt").write_text(premium)
os.mkfifo("other.txt")

# A row of large numbers goes down all of this model's splits.
write_model("slow.txt", 3, [chain(50_000, lambda n: (0, n, False, n), 50_000)], signs=[1, -1, 0])

command = [os.environ["PROGRAM"], "serve", *SCORES]
server = subprocess.Popen(command, stdin=subprocess.PIPE, stdout=subprocess.PIPE, text=True)

# The library dies between two loads. The server opens the pipe once it has loaded the first model.
with open("other.txt", "w") as pipe:
    pid = signal_library(signal.SIGKILL)
    while os.path.exists(f"/proc/{pid}"):
        time.sleep(0.01)
    pipe.write(credit.replace("580", "500"))
expect_every_model()

# What's on the disk now was never checked, so a reload mustn't pick it up.
shutil.copy(EXAMPLES / "unfair.txt", "credit.txt")
os.remove("other.txt")
pathlib.Path("premium.txt").write_text(premium.replace('"north", "south"', '"south", "north"'))

# The library dies between batches, with and without time for the server to notice.
for pause in [0.2, 0] * 10:
    signal_library(signal.SIGKILL)
    time.sleep(pause)
    expect_every_model()

# It dies with a batch in hand. Stopping it first keeps it from answering too soon.
for model in SCORES:
    pid = signal_library(signal.SIGSTOP)
    send(model)
    time.sleep(0.2)
    os.kill(pid, signal.SIGKILL)
    expect_scores(model)
    expect_every_model()

# It dies on every try of a batch, which would take it far longer than it's given. Only that batch
# fails, and its scores never turn up as a later one's.
slow_rows = [[1e9, 0, 0]] * 200_000
send("slow.txt", slow_rows)
kills = kill_until_answered(0.5)
expect_failure()
assert kills == 5, kills
expect_every_model()

# The same, but each new process dies as it starts, or as the model is being reopened.
for work_seconds in [0, 0.01] * 3:
    send("slow.txt", slow_rows)
    kill_until_answered(work_seconds)
    expect_failure()
    expect_every_model()

server.stdin.close()
assert server.wait() == 0
