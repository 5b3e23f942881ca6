#!/usr/bin/env python3
"""Runs the built program, $PROGRAM, on a disk that says it's full at a chosen system call.

A network drive may accept a write and refuse the sync. The simulated disk never does that, so
strace supplies the error here.
"""
import itertools
import re
import shutil
import subprocess
from pathlib import Path

from helpers import program

EARLIER, LATER = ".#.\n###\n", "#.#\n#.#\n###\n"


def run(picture, options, tracer=()):
    outcome = program.run(["-", "card", *options], picture, tracer)

    # A development build also logs each kind of call that failed. A release doesn't.
    outcome.stderr = re.sub(r"Disk\.\w+ failed: full \(said once an hour\)\n", "", outcome.stderr)
    return outcome


def files():
    return {file.name: file.read_bytes() for file in Path("card").iterdir()}


def replace_card(options, *strace_options):
    """Makes one card and then another. Returns the second run, and the files before and after it."""
    shutil.rmtree("card", ignore_errors=True)
    run(EARLIER, options).check_returncode()
    before = files()
    outcome = run(LATER, options, ["strace", "-y", "-o", "trace", *strace_options])
    return outcome, before, files()


def targets(options, call):
    """The name of the file or folder that each such call is made on, when nothing fails."""
    replace_card(options)
    return re.findall(rf"^{call}\(\d+<[^>]*/([^/>]*)>", Path("trace").read_text(), re.MULTILINE)


def check_new_file_is_not_synced(name):
    options = ["--save-picture"]
    nth = 1 + [name in target for target in targets(options, "fsync")].index(True)
    outcome, before, after = replace_card(options, f"--inject=fsync:error=ENOSPC:when={nth}")
    assert outcome.stderr == f'picture-maze: "card/{name}": the disk is full\n', outcome
    assert (outcome.returncode, outcome.stdout) == (2, ""), outcome
    assert after == before, f"the sync of {name} failed, and left {sorted(after)}"


def check_all_or_nothing(options, call):
    """Wherever the room runs out, for a moment or for good, she has one whole card or the other."""
    undisturbed, _, finished = replace_card(options)
    called_on = targets(options, call)
    assert len(called_on) >= 2, "the drawings are no longer saved by this call"
    for (nth, target), lasting in itertools.product(enumerate(called_on, 1), ["", "+"]):
        fault = f"--inject={call}:error=ENOSPC:when={nth}{lasting}"
        outcome, before, after = replace_card(options, fault)
        story = f"{fault}, on {target}, gave exit {outcome.returncode} and {sorted(after)}"

        # A folder's sync comes between changes, so by then the only way out may be to finish.
        if target == "card" and outcome.returncode == 0:
            assert (outcome.stdout, outcome.stderr) == (undisturbed.stdout, undisturbed.stderr), story
            assert after == finished, story
        else:
            assert (outcome.returncode, outcome.stdout, after) == (2, "", before), story
            assert re.fullmatch(r'picture-maze: "card.*\n', outcome.stderr), story


def main():
    if not shutil.which("strace") or subprocess.run(["strace", "-o", "trace", "true"]).returncode:
        program.skip("strace doesn't run here")

    for name in "maze.svg", "reveal.svg", "picture.txt", "picture-1.txt":
        check_new_file_is_not_synced(name)
    for options, call in itertools.product([[], ["--save-picture"]], ["pwrite64", "fsync"]):
        check_all_or_nothing(options, call)


if __name__ == "__main__":
    main()
