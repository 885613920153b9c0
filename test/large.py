#!/usr/bin/env python3
# Runs a large shop to the end: 20 machines, each with 60 cutters and 50 operations.
import json
import os
import subprocess

MACHINES, CUTTERS, KINDS, PIECES, OPERATIONS = 20, 60, 20, 5, 10


def tool(pocket):
    return dict(pocket=pocket, kind=f"kind-{pocket % KINDS}", length_um=70000, life_seconds=1000,
                rated_load=40, max_load=90)


def operation(piece, number):
    return {"name": f"op-{number}", "pass": ["roughing", "finishing"][number % 2],
            "kind": f"kind-{(4 * piece + number) % KINDS}", "seconds": 720, "load": 40}


def machine(number):
    pieces = [{"name": f"piece-{number}-{piece}",
               "operations": [operation(piece, index) for index in range(OPERATIONS)]}
              for piece in range(PIECES)]
    return dict(name=f"mill-{number}", address=f"127.0.0.{number + 1}:{os.environ['PORT']}",
                tools=[tool(pocket) for pocket in range(CUTTERS)], pieces=pieces)


with open("plan.json", "w") as file:
    json.dump({"policy": {"poll_ms": 10}, "machines": [machine(n) for n in range(MACHINES)]}, file)

mill = subprocess.Popen([os.environ["BIN"] + "/mill", "--speed", "50000"])
try:
    report = subprocess.run([os.environ["PROGRAM"], "run", "--until-idle"], check=True, text=True,
                            capture_output=True, timeout=240).stdout
finally:
    mill.kill()

sections = {part.splitlines()[0]: part.splitlines()[1:] for part in report.split("\n\n")}
assert len(sections["Finished operations"]) == MACHINES * PIECES * OPERATIONS, report
assert sections["Suspect pieces"] == sections["Unfinished work"] == ["  none"], report
assert report.count(" 10:00:00 of cutting in all\n") == MACHINES, report
