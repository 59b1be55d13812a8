"""Starts the built program, $PROGRAM, for the Python scripts in this folder."""
import os
import subprocess


def run(lines, *options, seconds=60):
    """Gives it the lines on standard input, and returns how it ended."""
    command = [os.environ["PROGRAM"], "-f", "-", *options]
    text = "\n".join(lines).encode()
    return subprocess.run(command, input=text, capture_output=True, timeout=seconds)


def output(lines, *options):
    """Returns what it prints for lines that it has to accept."""
    done = run(lines, *options)
    assert done.returncode == 0, (start_of(lines), done.returncode, done.stderr)
    return done.stdout.decode()


def refusal(lines, *options, seconds=60):
    """Returns the reason that it gives for lines that it has to refuse."""
    done = run(lines, *options, seconds=seconds)
    assert (done.returncode, done.stdout) == (1, b""), (start_of(lines), done.returncode, done.stderr)
    return done.stderr.decode()


def start_of(lines):
    return [line[:250] for line in lines[:40]]
