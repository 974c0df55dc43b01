"""Runs the built program, for the scripts in this folder."""
import os
import subprocess

PROGRAM = os.environ["PROGRAM"]


def cars(arguments, lines=(), timeout=None):
    """Gives a command these lines as its input, and returns what it prints. It has to exit with 0."""
    done = subprocess.run([PROGRAM, *arguments.split()], input="".join(lines), timeout=timeout,
                          stdout=subprocess.PIPE, text=True, check=True)
    return done.stdout
