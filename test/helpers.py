"""What the Python scripts share. It has no #! line, so it isn't run as a script itself."""
import os
import subprocess
from datetime import datetime

PROGRAM = os.environ["PROGRAM"]


def run(*arguments, lines=()):
    """Runs a command that has to succeed. The lines that it's given and returns keep their ends."""
    done = subprocess.run([PROGRAM, *arguments], input=b"".join(lines), check=True, capture_output=True)
    return done.stdout.splitlines(keepends=True)


def seconds(text):
    return datetime.fromisoformat(text.replace("Z", "+00:00")).timestamp()
