#!/usr/bin/env python3
# Forecasts a large shop's night and runs it to the end: 20 machines, each with 60 cutters and 50
# operations. Then it takes the advice for a second night.
import json
import os
import re
import socket
import subprocess
import time

MACHINES, CUTTERS, KINDS, PIECES, OPERATIONS = 20, 60, 20, 5, 10


def tool(pocket):
    return dict(pocket=pocket, kind=f"kind-{pocket % KINDS}", length_um=70000, life_seconds=1000,
                rated_load=40, max_load=90)


def operation(piece, number):
    return {"name": f"op-{number}", "pass": ["roughing", "finishing"][number % 2],
            "kind": f"kind-{(4 * piece + number) % KINDS}", "seconds": 720, "load": 40}


def machine(number, night):
    pieces = [{"name": f"{night}-{number}-{piece}",
               "operations": [operation(piece, index) for index in range(OPERATIONS)]}
              for piece in range(PIECES)]
    return dict(name=f"mill-{number}", address=f"127.0.0.{number + 1}:{os.environ['PORT']}",
                tools=[tool(pocket) for pocket in range(CUTTERS)], pieces=pieces)


def write_plan(night):
    machines = [machine(number, night) for number in range(MACHINES)]
    with open("plan.json", "w") as file:
        json.dump({"policy": {"poll_ms": 10}, "machines": machines}, file)


def keeper(*arguments):
    return subprocess.run([os.environ["PROGRAM"], *arguments], check=True, text=True,
                          capture_output=True, timeout=240)


def sections_of(printed):
    return {part.splitlines()[0]: part.splitlines()[1:] for part in printed.split("\n\n")}


def wait_for_mills():
    for number in range(MACHINES):
        for _ in range(600):
            with socket.socket() as probe:
                if probe.connect_ex((f"127.0.0.{number + 1}", int(os.environ["PORT"]))) == 0:
                    break
            time.sleep(0.05)


write_plan("first")
mill = subprocess.Popen([os.environ["BIN"] + "/mill", "--speed", "50000"])
try:
    wait_for_mills()
    forecast = keeper("forecast")
    run = keeper("run", "--until-idle")
finally:
    mill.kill()

report = run.stdout
sections = sections_of(report)
assert len(sections["Finished operations"]) == MACHINES * PIECES * OPERATIONS, report
assert sections["Suspect pieces"] == sections["Unfinished work"] == ["  none"], report
assert report.count(" 10:00:00 of cutting in all\n") == MACHINES, report

# Each machine made just the cuts that were forecast, in that order and with those cutters.
assert forecast.stderr == "" and forecast.stdout.count(" cuts for 10:00:00\n") == MACHINES, forecast
foreseen = [(name, piece, step, pocket) for name, _, _, piece, step, _, pocket
            in map(str.split, sections_of(forecast.stdout)["Cuts"])]
made = re.findall(r"(mill-\d+): (\S+): cutting (\S+) with pocket (\d+)", run.stderr)
assert sorted(foreseen, key=lambda cut: cut[0]) == sorted(made, key=lambda cut: cut[0])

write_plan("second")
advised = sections_of(keeper("forecast").stdout)
promised = [re.sub(r"cuts for .*, or (.*) with those replaced", r"cuts for \1", line)
            for line in advised["Machines"]]
assert promised != advised["Machines"], advised
for name, _, pocket, _ in map(str.split, advised["Replace before leaving"]):
    keeper("replace", name, pocket)

assert sections_of(keeper("forecast").stdout)["Machines"] == promised
