#!/usr/bin/env python3
"""Gives $PROGRAM small records, nested and named in every way. None may take a second of CPU."""
import json
import os
import random
import resource
import subprocess

NAMES = [
    ["cause"],
    ["_omitted_fields"],
    ["_omitted_fields", r"\u005fomitted_fields", "_omitted_fields_2", "_omitted_fields_3"],
    ["cause", "cause.cause", "", "*", r"\\"],
]
PATHS = ["cause", "*", "*.*.*", "_omitted_fields", "*._omitted_fields", "stack", "id"]


def text(rng, most):
    lines = [rng.choice(["X", "-"]) + "-" * rng.randrange(most) for _ in range(rng.randint(1, 4))]
    return json.dumps("\n".join(lines))


def record(rng):
    """Returns a chain of branches with a match at its end, and the path that leads to that."""
    (links, others), arrays = rng.choices(NAMES, k=2), rng.choice([0, 0, 0.5, 1])
    value, path = '{"stack":"%sX",%s:1}' % ("-" * rng.randrange(900), text(rng, 9)), ["stack"]
    for _ in range(rng.randint(20, 36)):
        items = [rng.choice(["1", "[]", text(rng, 20)]) for _ in range(rng.randrange(4))]
        is_array = rng.random() < arrays
        if not is_array:
            items = [f'"{rng.choice(others)}":{item}' for item in items]
            value = f'"{rng.choice(links)}":{value}'
            path.insert(0, "*")
        items.insert(rng.choice([0, len(items), len(items)]), value)
        value = ("[%s]" if is_array else "{%s}") % ",".join(items)
    return value, ".".join(path)


def allow_one_second():
    resource.setrlimit(resource.RLIMIT_CPU, (1, 1))


for seed in range(500):
    rng = random.Random(seed)
    line, path = record(rng)
    options = rng.choice([["--keep", "X"], ["--rank", path], ["--keep", "X", "--rank", path], []])
    for option in ["--protect", "--rank"]:
        if rng.random() < 0.2:
            options += [option, rng.choice(PATHS)]

    # Each pass gets what the one before it wrote, notes and all.
    for _ in range(3):
        limit = rng.randint(len(line) // 3, len(line))
        command = [os.environ["PROGRAM"], "--limit", str(limit), *options]
        result = subprocess.run(
            command, input=line, capture_output=True, text=True, preexec_fn=allow_one_second
        )
        assert result.returncode in (0, 1) and "bug" not in result.stderr, (seed, result.returncode)
        if result.returncode == 1:
            break
        line = result.stdout
