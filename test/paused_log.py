#!/usr/bin/env python3
# Overloads two machines while nobody reads the run's log, which only a real terminal, pipe or
# socket can show.
import contextlib
import json
import os
import select
import signal
import socket
import subprocess
import tempfile
import threading
import time


class Machine:
    """Passes each check at once, and goes on with each cut until it's stopped."""

    def __init__(self, name):
        self.name, self.ticket, self.order, self.meters, self.taken = name, 0, None, {}, []
        self.listener = socket.create_server(("127.0.0.1", 0))
        threading.Thread(target=self.serve, daemon=True).start()

    def plan(self):
        tools = [dict(pocket=pocket, kind="flat", length_um=70000, life_seconds=10000,
                      rated_load=40, max_load=90) for pocket in (1, 2)]
        rough = {"name": "rough", "pass": "roughing", "kind": "flat", "seconds": 1000, "load": 40}
        pieces = [dict(name=f"{self.name}-{piece}", operations=[rough]) for piece in "ab"]
        address = f"127.0.0.1:{self.listener.getsockname()[1]}"
        return dict(name=self.name, address=address, tools=tools, pieces=pieces)

    def serve(self):
        while True:
            client, _ = self.listener.accept()
            with client, contextlib.suppress(ConnectionError):
                for line in client.makefile():
                    request = json.loads(line)
                    if request["type"] == "poll":
                        client.sendall(json.dumps(self.status()).encode() + b"\n")
                    else:
                        self.obey(request)

    def status(self):
        self.ticket += 1
        is_ready = self.order is None or self.order["state"] != "running"
        return dict(machine=self.name, boot="b1", ticket=self.ticket, is_ready=is_ready,
                    meters=list(self.meters.values()), order=self.order)

    def obey(self, request):
        outcome = {"check": dict(state="done", length_um=70000), "cut": dict(state="running"),
                   "stop": dict(state="stopped", reached=5)}[request["type"]]
        self.order = dict(ticket=request["ticket"], **outcome)
        words = [request[key] for key in ("type", "piece", "pocket") if key in request]
        self.taken.append(" ".join(map(str, words)))

    def expect(self, orders):
        deadline = time.monotonic() + 20
        while self.taken != orders:
            assert time.monotonic() < deadline, f"{self.name} took {self.taken}, not {orders}"
            time.sleep(0.01)


def fill(descriptor):
    os.set_blocking(descriptor, False)
    for size in (4096, 1):
        with contextlib.suppress(BlockingIOError):
            while True:
                os.write(descriptor, b"\n" * size)
    os.set_blocking(descriptor, True)


def read_to_end(descriptor):
    text = b""
    with contextlib.suppress(OSError):  # That's how a terminal ends.
        while select.select([descriptor], [], [], 20)[0] and (more := os.read(descriptor, 65536)):
            text += more
    return text.decode()


def trial(kind, ends_paused):
    machines = [Machine("mill-1"), Machine("mill-2")]
    folder = tempfile.mkdtemp(dir=".")
    with open(f"{folder}/plan.json", "w") as file:
        json.dump({"policy": {"poll_ms": 20}, "machines": [each.plan() for each in machines]}, file)
    reader, writer = {"terminal": os.openpty, "pipe": os.pipe,
                      "socket": lambda: [end.detach() for end in socket.socketpair()]}[kind]()
    keeper = subprocess.Popen([os.environ["PROGRAM"], "run"], cwd=folder, text=True,
                              stdout=subprocess.PIPE, stderr=writer)
    try:
        for machine in machines:
            machine.expect(["check 1", f"cut {machine.name}-a 1"])
        time.sleep(0.3)  # The keeper mustn't be writing while `fill` has changed the flags.
        if kind == "terminal":
            os.write(reader, b"\x13")  # Ctrl-S
            time.sleep(0.3)
        else:
            fill(writer)
        os.close(writer)

        for machine in machines:
            machine.meters[1] = dict(pocket=1, seconds=5, load=200)
            machine.expect(["check 1", f"cut {machine.name}-a 1", "stop", "check 1", "check 2",
                            f"cut {machine.name}-b 2"])

        if ends_paused:
            keeper.send_signal(signal.SIGTERM)
            time.sleep(6)  # This is longer than a run has for cleaning up.
        if kind == "terminal":
            os.write(reader, b"\x11")  # Ctrl-Q
        if not ends_paused:
            keeper.send_signal(signal.SIGTERM)
        log = read_to_end(reader)
        report = keeper.communicate(timeout=20)[0]
    finally:
        keeper.kill()

    assert keeper.returncode == 0 and report.count("the motor was overloaded") == 2, report
    assert [line.split(" ", 1)[1] for line in log.splitlines() if line][-6:] == [
        f"{machine.name}: {machine.name}-{event}" for machine in machines for event in (
            "a is suspect: the motor was overloaded",
            "a is suspect: the cut was stopped early",
            "b: cutting rough with pocket 2, from 0 to 1000 of 1000 s")], log


for kind in ("terminal", "pipe", "socket"):
    trial(kind, ends_paused=False)
trial("pipe", ends_paused=True)
