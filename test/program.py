"""Runs the built program, which is in $PROGRAM, in the current folder."""
import datetime
import json
import os
import subprocess

UNTIL = datetime.date(2027, 12, 31)


def start(fleet, *options):
    with open("fleet.json", "w") as out:
        json.dump(fleet, out)
    command = [os.environ["PROGRAM"], "fleet.json", "history.csv", "--until", str(UNTIL), *options]
    return subprocess.Popen(command, stdout=subprocess.PIPE, stderr=subprocess.PIPE, text=True)


def run(fleet, *options):
    """Returns the program's output and its exit code. It mustn't print an error."""
    with start(fleet, *options) as process:
        output, errors = process.communicate()
    assert not errors, errors
    return output, process.returncode
