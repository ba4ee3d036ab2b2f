#!/usr/bin/env python3
"""Gives the built server its largest plan, and then a burst of orders while displays watch."""
import hashlib, hmac, os, random, socket, subprocess, time
from concurrent.futures import ThreadPoolExecutor

KEY = "a key for this script alone"
ADDRESS = ("127.0.0.1", int(os.environ["PORT"]))


class Client:
    def __init__(self):
        self.socket = socket.socket(socket.AF_INET, socket.SOCK_DGRAM)
        self.socket.connect(ADDRESS)
        self.socket.settimeout(1)
        self.sent = 0

    def ask(self, verb, arguments="", size=512):
        """Returns an answer's fields, or an error's reason. The tag is as long as it may be."""
        self.sent += 1
        tag = f"{self.sent:032}"
        for _ in range(30):
            self.socket.send(f"{verb} {tag} {arguments}".ljust(size).encode())
            try:
                while (reply := self.socket.recv(9000)).split()[1] != tag.encode():
                    pass
            except socket.timeout:
                continue
            assert len(reply) <= size
            kind, _, *words = reply.decode().split()
            return dict(word.split("=") for word in words) if kind == "ok" else words[0]
        raise TimeoutError(verb)

    def order(self, command):
        status = self.ask("status")
        text = f"{status['next_order']} {status['time']} {command}"
        signature = hmac.new(KEY.encode(), text.encode(), hashlib.sha256).hexdigest()
        return self.ask("order", f"{text} {signature}")

    def must_order(self, command):
        answer = self.order(command)
        assert "time" in answer, answer


def expect_whole_schedule(client):
    """All 100 holds have to be ahead. Returns the schedule's fields."""
    schedule = client.ask("schedule", size=8192)
    names = [f"hold{number}" for number in range(1, 101)]
    assert list(schedule) == ["time", "holds", *names, "liftoff", "in_window", "clock"]
    assert schedule["holds"] == "100"
    counts, begins, ends = zip(*(schedule[name].split("/") for name in names))
    assert list(counts) == [f"T-{hour:02}:00:00.000" for hour in range(100, 0, -1)]
    times = [schedule["time"], *(each for hold in zip(begins, ends) for each in hold)]
    assert times == sorted(set(times)) and times[-1] < schedule["liftoff"]
    return schedule


def flagged_liftoff(reply):
    return reply["liftoff"], reply["in_window"]


def give_largest_plan(director):
    director.must_order("start T-9999:59:59.999")
    director.must_order("milestone top T-9999:59:59.999")
    for hour in range(1, 101):
        director.must_order(f"plan T-{hour:02}:00:00 9999:59:59.999")
    assert director.order("plan T-101:00:00 00:00:01") == "too_many_holds"

    windows = [f"{year}-01-01T00:00:00Z/{year}-12-31T23:59:59Z" for year in range(8809, 9000)]
    director.must_order("windows " + " ".join(windows))
    assert director.ask("sample")["can_meet"] == "yes"

    director.must_order("resume 8999-12-31T23:59:59.999Z")
    sample = director.ask("sample")
    assert sample["liftoff"].startswith("9115-") and sample["in_window"] == "no", sample
    assert flagged_liftoff(expect_whole_schedule(director)) == flagged_liftoff(sample)
    assert director.ask("schedule") == "short"


def make_plan_flexible(director):
    for hour in range(1, 101):
        director.must_order(f"plan T-{hour:02}:00:00 5000:00:00 00:00:00.001 9999:59:59.999")

    aim = "8999-12-31T23:59:59.000Z"
    director.must_order(f"aim {aim}")
    director.must_order("resume aim")
    sample = director.ask("sample")
    assert sample["liftoff"] == sample["aim"] == aim and sample["in_window"] == "yes", sample
    assert flagged_liftoff(expect_whole_schedule(director)) == (aim, "yes")


def watch(until):
    display, told = Client(), []
    while not until.done() and len(told) < 5000:
        told.append(display.ask("sample"))
    return told


def watch_schedule(until):
    crew, shown = Client(), []
    while not until.done() and len(shown) < 5000:
        schedule = expect_whole_schedule(crew)
        shown.append((schedule["time"], flagged_liftoff(schedule)))
    return shown


def give_orders(director):
    for _ in range(50):
        for command in ["aim 8900-01-01T00:00:00Z", "resume aim", "resume", "hold", "recycle top"]:
            director.must_order(command)


def send_rubbish():
    stranger, rng = Client(), random.Random(1)
    for verb in [b"", b"sample x ", b"at x ", b"schedule x ", b"order x "]:
        for size in [0, 1, 512, 8192 - len(verb), 60_000]:
            stranger.socket.send(verb + bytes(rng.choices(b" 0-:.T/", k=size)))


command = [os.environ["PROGRAM"], "--listen", "%s:%d" % ADDRESS]
server = subprocess.Popen(command, env={**os.environ, "DIRECTOR_KEY": KEY}, stdout=subprocess.PIPE)
try:
    assert server.stdout.readline().startswith(b"listening")
    director = Client()
    give_largest_plan(director)
    make_plan_flexible(director)
    send_rubbish()

    with ThreadPoolExecutor(10) as pool:
        orders = pool.submit(give_orders, director)
        shown = pool.submit(watch_schedule, orders)
        told = [sample for display in pool.map(watch, [orders] * 8) for sample in display]
        orders.result()

    assert shown.result()
    for instant, liftoff in shown.result():
        assert flagged_liftoff(director.ask("at", instant)) == liftoff

    # On a real clock, many of these samples share a millisecond with the start of an order.
    assert told
    began = time.monotonic()
    for sample in told:
        del sample["clock"]
        assert director.ask("at", sample["time"]) == sample
    print(f"checked {len(told)} samples in {time.monotonic() - began:.2f} s")
finally:
    server.terminate()
    assert server.wait(20) == 0
