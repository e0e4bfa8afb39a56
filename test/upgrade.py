#!/usr/bin/env python3
"""Changes the folder that the built server runs from, and then crashes the tree library."""
import json, os, pathlib, shutil, signal, subprocess
from processes import library_of

EXAMPLES = pathlib.Path(__file__).resolve().parent.parent / "examples"
PROGRAM = pathlib.Path(os.environ["PROGRAM"])
SCORED, FAILED = {"scores": [567.5]}, {"error": "the tree library failed"}
signal.alarm(120)


def release(folder):
    shutil.copytree(f"{PROGRAM}.foreign", f"{folder}/{PROGRAM.name}.foreign")
    shutil.copy(PROGRAM, folder)


def library_file(folder):
    [file] = pathlib.Path(folder).glob("*.foreign/src.library.*/library.so")
    return file


def ask(server):
    print(json.dumps({"model": "credit.txt", "rows": [[30000, 0, 22]]}), file=server.stdin, flush=True)
    return json.loads(server.stdout.readline())


def crash_after(change, folder):
    """Returns a server whose library has crashed since a change to its folder."""
    with open("log", "w") as log:
        command = [f"{folder}/{PROGRAM.name}", "serve", "credit.txt"]
        server = subprocess.Popen(command, stdin=subprocess.PIPE, stdout=subprocess.PIPE, stderr=log, text=True)
    assert ask(server) == SCORED
    change(folder)
    assert ask(server) == SCORED
    os.kill(library_of(server.pid), signal.SIGKILL)
    return server


def change_library(folder):
    """A release names the library's folder by its contents, and removes the one from before."""
    home = library_file(folder).parent
    home.rename(home.with_suffix(".other"))


def move(folder):
    os.rename(folder, f"{folder}.moved")


def damage_library(folder):
    file = library_file(folder)
    file.unlink()
    file.write_text("damaged")


def copy_same_release(folder):
    shutil.rmtree(folder)
    release(folder)


def switch_link(link):
    """This is the way to upgrade that README.md gives."""
    release("second")
    change_library("second")
    os.remove(link)
    os.symlink("second", link)


shutil.copy(EXAMPLES / "credit.txt", ".")

# The server's own library is gone. It has to exit by itself, while its input is still open.
for change in [change_library, move, shutil.rmtree, damage_library]:
    release(change.__name__)
    server = crash_after(change, change.__name__)
    assert ask(server) == FAILED
    assert server.wait(timeout=20) == 2 and server.stdout.read() == ""
    reason = pathlib.Path("log").read_text().splitlines()[-1]
    assert reason.startswith("scorer: credit.txt is lost: the tree library can't be started again"), reason

# It's still there.
release("same")
release("first")
os.symlink("first", "current")
for change, folder in [(copy_same_release, "same"), (switch_link, "current")]:
    server = crash_after(change, folder)
    assert ask(server) == SCORED
    server.stdin.close()
    assert server.wait() == 0
