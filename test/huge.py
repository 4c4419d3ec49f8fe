#!/usr/bin/env python3
"""Pipes huge records of each shape through $PROGRAM, and checks their counts and its memory."""
import json
import os
import re
import subprocess

LIMIT = 4096
MAX_MEMORY_KB = 40_000  # Less than most of the records, and far less than a tree of any of them.


def peak_memory_kb(pid):
    with open(f"/proc/{pid}/status") as status:
        return int(re.search(r"VmHWM:\s*(\d+)", status.read())[1])


def shrink(*parts, limit=LIMIT, keep=()):
    """Sends {"id":7,"x":X,"level":"error"} and returns what X became. Each part is (text, times)."""
    command = [os.environ["PROGRAM"], "--limit", str(limit), "--protect", "id", "--rank", "level"]
    command += [f"--keep={text}" for text in keep]
    with subprocess.Popen(command, stdin=subprocess.PIPE, stdout=subprocess.PIPE) as program:
        for text, times in [('{"id":7,"x":', 1), *parts, (',"level":"error"}\n', 1)]:
            batch = max(1, 1_000_000 // len(text))
            for done in range(0, times, batch):
                program.stdin.write(text.encode() * min(batch, times - done))
        program.stdin.flush()
        line = program.stdout.readline()
        if os.path.exists("/proc"):
            assert peak_memory_kb(program.pid) < MAX_MEMORY_KB, peak_memory_kb(program.pid)
    assert program.returncode == 0 and len(line) <= limit + 1
    record = json.loads(line)
    assert record["id"] == 7 and record["level"] == "error"
    return record["x"]


def characters_in(text):
    head, omitted, tail = re.fullmatch(r"(?s)(.*)\[(\d+) chars omitted\](.*)", text).groups()
    return len(head) + int(omitted) + len(tail)


def elements_in(array):
    [note] = [item for item in array if isinstance(item, str)]
    return len(array) - 1 + int(re.fullmatch(r"\[(\d+) elements omitted\]", note)[1])


attachment = shrink(('"start', 1), ("QUJD", 250_000_000), ('end"', 1))
assert characters_in(attachment) == 1_000_000_008 and len(attachment) > 0.95 * LIMIT
assert attachment.startswith("start") and attachment.endswith("end")

escapes = shrink(('"', 1), (r"é\n\\\ud83d\ude00", 4_000_000), ('"', 1))
assert characters_in(escapes) == 16_000_000

array = shrink(("[1", 1), (",2", 3_000_000), (",3]", 1))
assert elements_in(array) == 3_000_002 and array[0] == 1 and array[-1] == 3 and len(array) > 1900

rows = shrink(("[{}", 1), (',{"a":[1,2],"b":"%s"}' % ("b" * 80), 500_000), ("]", 1))
assert elements_in(rows) == 500_001

fields = shrink(('{"a":1', 1), (',"a":1', 2_000_000), ("}", 1))
assert 1_999_000 < fields["_omitted_fields"] < 2_000_001

# Each of these arrays is just too small to be trimmed by itself.
stairs = shrink(("[" + "1," * 24_000, 30), ("2", 1), ("]", 30), limit=16_384)
assert stairs[0] == 1 and elements_in(stairs) == 24_001

deep = shrink(("[", 25_000_000), ("]", 25_000_000))
assert json.dumps(deep) == "[" * 32 + '"[1 element omitted]"' + "]" * 32

assert shrink(("9", 100_000_000)) == "[100000000 chars omitted]"
assert shrink(('{"', 1), ("k", 100_000_000), ('":1}', 1)) == {"_omitted_fields": 1}
assert shrink((" ", 100_000_000), ("1", 1)) == 1

# One match in the middle of a gigabyte, and millions of them, take no more memory.
half = ("QUJD", 125_000_000)
cause = shrink(('"start', 1), half, (r"\nCaused by: x\n", 1), half, ('end"', 1), keep=["Caused by:"])
before, after = cause.split("\nCaused by: x\n")
assert characters_in(before) == 500_000_005 and characters_in(after) == 500_000_003
assert before.startswith("startQUJD") and after.endswith("QUJDend") and len(cause) > 0.95 * LIMIT

for line, times in [("X", 50_000_000), (r"\nX\nok", 5_000_000), (r"\nX\n" + "-" * 40, 2_000_000)]:
    lines = shrink(('"X first', 1), (line, times), ('X last"', 1), keep=["X"])
    counts = [int(count) for count in re.findall(r"\[(\d+) chars omitted\]", lines)]
    shown = re.sub(r"\[\d+ chars omitted\]", "", lines)
    assert len(shown) + sum(counts) == 13 + len(json.loads(f'"{line}"')) * times
    assert lines.startswith("X first") and lines.endswith("X last") and shown.count("X") > 100

passed = (',{"status":"ok"}', 1_000_000)
batch = shrink(("[0", 1), passed, (',{"n":1,"status":"failed"}', 1), passed, ("]", 1), keep=["failed"])
at = batch.index({"n": 1, "status": "failed"})
assert elements_in(batch[:at]) == 1_000_001 and elements_in(batch[at + 1 :]) == 1_000_000

failed = shrink(('[0,["X1"]', 1), (',["X"]', 2_000_000), (',["X2"],0]', 1), keep=["X"])
assert failed[1] == ["X1"] and failed[-2] == ["X2"] and elements_in(failed) == 2_000_004

# Too many protected fields are rejected at once, and the stream goes on.
result = subprocess.run(
    [os.environ["PROGRAM"], "--limit", str(LIMIT), "--protect", "id"],
    input="[" + '{"id":1},' * 1_000_000 + "1]\n2\n",
    capture_output=True,
    text=True,
    timeout=60,
)
assert (result.returncode, result.stdout) == (1, "2\n")
assert result.stderr == "logfit: line 1 rejected: its protected fields don't fit in 4,096 bytes\n"

# A huge record fits in exactly its smallest form, which keeps its short values.
record = '{"n":1,"a":[{"id":1},0,{"id":2},%snull,[0,{"b":"%s","c":[%s8],"id":3}]]}\n' % (
    "7," * 1_000_000,
    "x" * 50_000_000,
    "8," * 1_000_000,
)
smallest = (
    '{"n":1,"a":[{"id":1},0,{"id":2},"[1000001 elements omitted]",[0,{"id":3,"_omitted_fields":2}]]}'
)
for limit, expected in [(len(smallest), (0, smallest + "\n")), (len(smallest) - 1, (1, ""))]:
    command = [os.environ["PROGRAM"], "--limit", str(limit), "--protect", "a.id"]
    result = subprocess.run(command, input=record, capture_output=True, text=True, timeout=60)
    assert (result.returncode, result.stdout) == expected

# A huge line that's only rejected at its end is saved whole, with no more memory.
command = [os.environ["PROGRAM"], "--limit", str(LIMIT), "--rejects", "rejects"]
pieces = [b"%07d," % n * 125_000 for n in range(300)]
pipes = {"stdin": subprocess.PIPE, "stdout": subprocess.PIPE, "stderr": subprocess.PIPE}
with subprocess.Popen(command, **pipes) as program:
    program.stdin.writelines([b'"', *pieces, b'"\n"', *pieces, b"\xff\r\n"])
    program.stdin.flush()
    assert characters_in(json.loads(program.stdout.readline())) == 300_000_000
    assert program.stderr.readline() == b"logfit: line 2 rejected: invalid JSON at byte 300000002\n"
    with open("rejects", "rb") as saved:
        assert all(saved.read(len(piece)) == piece for piece in [b'"', *pieces, b"\xff\r\n"])
        assert saved.read() == b""
    if os.path.exists("/proc"):
        assert peak_memory_kb(program.pid) < MAX_MEMORY_KB, peak_memory_kb(program.pid)
assert program.returncode == 1
os.remove("rejects")
