"""Runs the built program, which is in $PROGRAM, in the current folder."""
import datetime
import json
import os
import pathlib
import subprocess

UNTIL = datetime.date(2027, 12, 31)


def start(case, *options):
    """Writes the case's two files, and returns the process that reads them."""
    pathlib.Path("fleet.json").write_text(json.dumps(case.fleet))
    pathlib.Path("history.csv").write_text(case.history)
    command = [os.environ["PROGRAM"], "fleet.json", "history.csv", "--until", str(UNTIL), *options]
    return subprocess.Popen(command, stdout=subprocess.PIPE, stderr=subprocess.PIPE, text=True)


def run(case, *options):
    """Returns the program's output and its exit code. It mustn't print an error."""
    with start(case, *options) as process:
        output, errors = process.communicate()
    assert not errors, errors
    return output, process.returncode
