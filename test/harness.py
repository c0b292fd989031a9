"""What the Python scripts share, to write input for the built program, $PROGRAM, and to run it."""
import json
import os
import subprocess


def json_lines(entries):
    return "".join(json.dumps(entry) + "\n" for entry in entries)


def save(name, text):
    with open(name, "w") as file:
        file.write(text)


def run(*options, stdin="", table="table"):
    command = [os.environ["PROGRAM"], "--aliases", table, *options]
    return subprocess.run(command, input=stdin, capture_output=True, text=True, timeout=60)
