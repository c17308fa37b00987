"""Runs $PROGRAM for the scripts, and reads back the files that it wrote."""
import hashlib
import os
import shlex
import subprocess
import tempfile
from contextlib import contextmanager
from pathlib import Path


def start(command, stdout=subprocess.PIPE):
    words = [os.environ["PROGRAM"], *shlex.split(command)]
    return subprocess.Popen(words, stdout=stdout, stderr=subprocess.PIPE, text=True)


def finish(process, exit_code=0):
    """Returns what it printed, or its message if it's meant to fail."""
    output, message = process.communicate()
    assert process.returncode == exit_code and not (exit_code and output), (process, output, message)
    return message if exit_code else output


def run(command, exit_code=0):
    return finish(start(command), exit_code)


@contextmanager
def temporary_run(options):
    """Gives the output folder of a run, and removes it afterward."""
    with tempfile.TemporaryDirectory(dir=".") as parent:
        folder = f"{os.path.basename(parent)}/out"
        run(f"{folder} {options}")
        yield folder


def in_own_folder(check):
    top = os.getcwd()
    with tempfile.TemporaryDirectory(dir=top) as folder:
        os.chdir(folder)
        check()
        os.chdir(top)


def pages(folder):
    return {path.name: path.read_bytes() for path in sorted(Path(folder).iterdir())}


def checksum(folder):
    return hashlib.sha256(b"".join(pages(folder).values())).hexdigest()[:16]
