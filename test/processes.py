"""Finds a running server's processes, for the scripts that crash them."""
import pathlib


def library_of(pid):
    """The library's process is the last in the chain of the server's descendants."""
    lists = pathlib.Path(f"/proc/{pid}/task").glob("*/children")
    children = [int(child) for path in lists for child in path.read_text().split()]
    return library_of(children[0]) if children else pid
