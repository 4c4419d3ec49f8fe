#!/usr/bin/env python3
"""Tries $PROGRAM's --rejects with real files, links, redirections, pipes and devices."""
import fcntl
import os
import random
import re
import subprocess
import time
from concurrent.futures import ThreadPoolExecutor
from pathlib import Path

RECORDS = b"1\npanic\n2\n"
MESSAGE = b"logfit: line 2 rejected: invalid JSON at byte 1\n"


def shell(script, input=RECORDS):
    """Runs a script in which `logfit` has a limit of 40. Returns its code, output and messages."""
    script = 'logfit() { "$PROGRAM" --limit 40 "$@"; }; ' + script
    result = subprocess.run(["sh", "-c", script], input=input, capture_output=True, timeout=60)
    return result.returncode, result.stdout, result.stderr


def read(name):
    return Path(name).read_bytes()


# The input and the output are refused under any name.
Path("app.log").write_bytes(RECORDS)
os.link("app.log", "hard.log")
os.symlink("app.log", "soft.log")
for name in ["app.log", "hard.log", "soft.log"]:
    for script, use in [
        (f"logfit --rejects {name} app.log", "input"),
        (f"logfit --rejects {name} < app.log", "input"),
        (f"(read first; logfit --rejects {name} -) < app.log", "input"),
        (f"logfit --rejects {name} >> app.log", "output"),
    ]:
        message = f"logfit: \"{name}\": --rejects can't be the {use} file\n"
        assert shell(script) == (2, b"", message.encode()), script
        assert read("app.log") == RECORDS

assert shell("logfit --rejects /dev/stdout")[:2] == (2, b"")

# Messages don't write over saved lines, and a line is saved before it's reported.
for name in ["errors", "/dev/stderr"]:
    assert shell(f"logfit --rejects {name} 2> errors") == (1, b"1\n2\n", b"")
    assert read("errors") == b"panic\n" + MESSAGE

# Pipes and devices work too.
assert shell("logfit --rejects /dev/stderr") == (1, b"1\n2\n", b"panic\n" + MESSAGE)
assert shell("logfit --rejects /dev/null > /dev/null") == (1, b"", MESSAGE)
records = b'{"a":1}\n[%s]\n{"n":NaN}\n{"a":2}\n' % b",".join(b"%d" % n for n in range(50))
assert shell('"$PROGRAM" --limit 24 --rejects /dev/null', records) == (
    1,
    b'{"a":1}\n{"a":2}\n',
    b"logfit: line 2 rejected: it can't be shrunk to 24 bytes\n"
    b"logfit: line 3 rejected: invalid JSON at byte 6\n",
)
os.mkfifo("pipe")
script = "cat pipe > piped & logfit --rejects pipe; code=$?; wait; exit $code"
assert shell(script, RECORDS + b"again")[:2] == (1, b"1\n2\n")
assert read("piped") == b"panic\nagain\n"

# The records go on past a reader that has gone, a full disk and a limit on a file's size.
failures = [
    ("(: < pipe; touch gone) & (until [ -e gone ]; do sleep 0.1; done; cat) | logfit", "pipe"),
    ("ulimit -f 0; logfit", "limited"),
]
if os.path.exists("/dev/full"):
    failures.append(("logfit", "/dev/full"))
for script, name in failures:
    code, output, messages = shell(f"{script} --rejects {name}")
    assert (code, output) == (2, b"1\n2\n"), name
    assert messages.startswith(MESSAGE + f"logfit: line 2 couldn't be saved: \"{name}".encode())

# Runs at the same time keep each line whole and in their own order, however long the lines are.
inputs = {
    letter: [b"%s%d " % (letter, n) * (400_000 if n % 100 == 0 else 5) for n in range(2000)]
    for letter in [b"a", b"b", b"c", b"d"]
}
for letter, lines in inputs.items():
    Path(letter.decode()).write_bytes(b"\n".join(lines))
shell("mkdir temp; for x in a b c d; do TMPDIR=temp logfit --rejects shared $x & done; wait")
saved = read("shared").splitlines()
assert len(saved) == 8000 and os.listdir("temp") == []
for letter, lines in inputs.items():
    assert [line for line in saved if line.startswith(letter)] == lines


def share_a_pipe(script, inputs, pause):
    """Runs a script for each input at once. Returns their exit codes, and what the pipe got."""
    runs = []
    reader = os.open("pipe", os.O_RDONLY | os.O_NONBLOCK)
    with open("pipe", "wb") as writer:
        for letter, lines in inputs.items():
            Path(letter.decode()).write_bytes(b"\n".join(lines))
            command = f'exec "$PROGRAM" --limit 40 {letter.decode()} {script}'
            runs.append(subprocess.Popen(["sh", "-c", command], stderr=writer))
        os.set_blocking(reader, True)
        with ThreadPoolExecutor() as pool:
            received = pool.submit(read_slowly, reader, pause)
            codes = [run.wait(timeout=120) for run in runs]
            writer.close()
    return codes, received.result().splitlines()


def read_slowly(reader, pause):
    pieces = []
    while piece := os.read(reader, 16_384):
        pieces.append(piece)
        time.sleep(pause)
    os.close(reader)
    return b"".join(pieces)


# However the runs come to share it, the pipe gets just their lines and messages, each one whole.
# `burst` is how many long lines each run starts with, so that all of them write without a break.
rng = random.Random(0)
for script, pause, burst in [
    ("--rejects pipe 2> /dev/null", 0, 300),
    ("--rejects pipe 2> /dev/null", 0.002, 0),
    ("--rejects /dev/fd/3 3>&2 2> /dev/null", 0, 0),
    ("--rejects pipe", 0, 0),
    ("--rejects /dev/stderr", 0, 0),
    ("--rejects /dev/stderr", 0.002, 0),
]:
    inputs = {}
    for letter in [b"a", b"b", b"c", b"d"]:
        sizes = rng.choices([1, 100, 4095, 4096, 20_000, 70_000], k=60) + [1_200_000]
        rng.shuffle(sizes)
        inputs[letter] = [letter * size for size in [20_000] * burst + sizes]
    codes, received = share_a_pipe(script, inputs, pause)
    message = rb"logfit: line \d+ rejected: invalid JSON at byte 1"
    saved = [line for line in received if not re.fullmatch(message, line)]
    assert codes == [1, 1, 1, 1] and len(saved) == 4 * (burst + 61), (script, codes, len(saved))
    for letter, lines in inputs.items():
        assert [line for line in saved if line.startswith(letter)] == lines, script

# A line that never gets its turn is reported, and none of it is sent.
with open("pipe", "rb+", buffering=0) as pipe:
    fcntl.flock(pipe, fcntl.LOCK_EX)
    notice = b"logfit: line 2 couldn't be saved: \"pipe\": it's busy\n"
    assert shell("logfit --rejects pipe") == (2, b"1\n2\n", MESSAGE + notice)
    fcntl.flock(pipe, fcntl.LOCK_UN)
    assert shell("logfit --rejects pipe", b"later")[0] == 1 and pipe.read(99) == b"later\n"
