#!/usr/bin/env python3
"""Runs the built collector on real sockets: long answers, large events, crowds, rivals and kills.

Each check gets an empty collector, and reports the events that it needs, so they can run in any
order. The test runner sets PROGRAM and PORT. By hand, name the checks to run as arguments, and for
a heavier run set the sizes below.
"""
import collections
import concurrent.futures
import os
import random
import socket
import subprocess
import sys
import tempfile
import threading
import time

PORT = int(os.environ["PORT"])
MOVES = int(os.environ.get("MOVES", 20_000))  # In each of two worlds.
GEMS = int(os.environ.get("GEMS", 40_000))  # Enough for the indexes to span several files.
RIVALS = int(os.environ.get("RIVALS", 1_000))
PAYMENTS = int(os.environ.get("PAYMENTS", 20_000))  # Each is two events.
CRAFTS = int(os.environ.get("CRAFTS", 20))  # Each has 100 stacks on each side.
CROWD = 60  # How many staff ask at once.
NOON = "2027-01-07T12:00:00Z"
SWORD_FORK = "fork sword@seoul.1 consumed 2 surplus 1 월광검"
LONG_WORLD = "w" * 32
WORLDS = ["seoul", "busan", "daegu", "jeju", "ulsan", LONG_WORLD]
LONG_NAMES = [f"{number:0128}" for number in range(100)]
MOST = 2**63 - 1


# ## Talking to the collector


class Collector:
    def __init__(self, folder):
        self.folder = folder
        self.start()

    def start(self):
        settings = {
            "DATA": self.folder,
            "WORLD_TOKENS": ",".join(f"{world}:token-of-the-world-{world}" for world in WORLDS),
            "STAFF_TOKENS": "yuna:token-of-the-analyst-yuna",
        }
        self.process = subprocess.Popen(
            [os.environ["PROGRAM"], "--listen", f"127.0.0.1:{PORT}"],
            env=os.environ | settings,
            stdout=subprocess.PIPE,
        )
        assert self.process.stdout.readline().startswith(b"listening on")

    def kill(self):
        self.process.kill()
        self.process.wait()

    def restart(self):
        self.kill()
        self.start()

    def stop(self):
        self.process.terminate()
        assert self.process.wait(30) == 0


class Client:
    def __init__(self, sign_in):
        self.socket = socket.create_connection(("127.0.0.1", PORT), timeout=300)
        self.replies = self.socket.makefile(encoding="utf-8")
        self.send([sign_in])
        self.greeting = self.read()

    def send(self, lines):
        self.socket.sendall("".join(line + "\n" for line in lines).encode())

    def read(self):
        line = self.replies.readline()
        assert line, "the collector hung up"
        return line.rstrip("\n")

    def read_answer(self):
        lines = []
        while (line := self.read()) != "OK":
            assert not line.startswith("ERR"), line
            lines.append(line)
        return lines


def report(world, lines, receipt="new"):
    client = Client(f"WORLD token-of-the-world-{world}")
    began = time.monotonic()
    threading.Thread(target=client.send, args=(lines,), daemon=True).start()
    for line in lines:
        reply = client.read()
        assert reply == f"OK {line.split(' ', 2)[1]} {receipt}", reply
    print(f"{len(lines)} {receipt} events: {time.monotonic() - began:.1f} s", flush=True)


def refuse(world, line, reason):
    client = Client(f"WORLD token-of-the-world-{world}")
    client.send([line])
    assert client.read() == f"ERR {reason}"


def next_serial(world):
    return int(Client(f"WORLD token-of-the-world-{world}").greeting.removeprefix("OK ")) + 1


def ask(query):
    client = Client("STAFF token-of-the-analyst-yuna")
    began = time.monotonic()
    client.send([query])
    lines = client.read_answer()
    print(f"{query[:30]}, {len(lines)} lines: {time.monotonic() - began:.1f} s", flush=True)
    return lines


# ## Events for the checks
# Each set has worlds of its own, and numbers their events from 1, so a check can combine them.


def trades(world):
    """One copy of the sword changes hands again and again. Seoul's first event created it."""
    makers = ["seoul.1"] + [f"{world}.{serial}" for serial in range(2, MOVES + 1)]
    return [
        f"MOVE {serial} {NOON} sword@{maker} > sword:월광검:1:민지"
        for serial, maker in enumerate(makers, 2)
    ]


def report_long_history():
    # Busan reports first, so its branch waits for its ancestor.
    report("busan", [f"CREATE 1 {NOON} > ore:iron:5:하나"] + trades("busan"))
    assert ask("GAPS") == ["pending sword@seoul.1"]
    report("seoul", [f"CREATE 1 {NOON} > sword:월광검:1:민지"] + trades("seoul"))


def longest_versions(serial):
    return [f"{item}@{LONG_WORLD}.{serial}" for item in LONG_NAMES]


def largest_stacks(quantity=MOST, name=None):
    """Each has its own kind and holder, unless they all have `name` for both."""
    return [f"{item}:{name or item}:{quantity}:{name or item}" for item in LONG_NAMES]


def sides(inputs, outputs):
    return " ".join([*inputs, ">", *outputs])


def report_largest_events():
    lines = [f"CREATE 1 {NOON} {sides([], largest_stacks())}"]
    for n in range(2, 22):
        lines.append(f"CRAFT {n} {NOON} {sides(longest_versions(n - 1), largest_stacks())}")
    report(LONG_WORLD, lines)


def report_gems(after_each_round=lambda uses, made: None):
    """Daegu uses up gems, many of them twice, and Jeju lags behind with making them.

    Gem n comes from Jeju's event n, and weighs n.
    """
    rng, uses, made = random.Random(5), [], 0
    for _ in range(3):
        more = [rng.randint(1, GEMS) for _ in range(GEMS)]
        numbered = enumerate(more, len(uses) + 1)
        report("daegu", [f"CRAFT {serial} {NOON} gem{n}@jeju.{n} >" for serial, n in numbered])
        new = range(made + 1, made + GEMS // 4 + 1)
        report("jeju", [f"CREATE {n} {NOON} > gem{n}:ruby:{n}:민지" for n in new])
        uses, made = uses + more, made + len(new)
        after_each_round(uses, made)


def report_payments():
    """Ulsan's 1,000 players pay each other, and 1,000 early payments are each received twice."""
    rng, lines, purses = random.Random(5), [], {}

    def add(action, inputs, stacks):
        outputs = [f"{item}:gold:{gold}:p{player}" for item, gold, player in stacks]
        lines.append(f"{action} {len(lines) + 1} {NOON} {sides(inputs, outputs)}")
        return [(f"{item}@ulsan.{len(lines)}", gold) for item, gold, _ in stacks]

    [(mint, _)] = add("CREATE", [], [("mint", 1, 0)])
    for player in range(1_000):
        stacks = [("mint", 1, 0), ("purse", 10**9, player)]
        (mint, _), purses[player] = add("CRAFT", [mint], stacks)
    for number in range(PAYMENTS):
        payer, *payees = rng.sample(range(1_000), 3 if number < 1_000 else 2)
        purse, gold = purses[payer]
        paid = gold // 2
        stacks = [("purse", gold - paid, payer), ("pay", paid, payees[0])]
        purses[payer], (pay, _) = add("SPLIT", [purse], stacks)
        for payee in payees:
            purse, gold = purses[payee]
            [purses[payee]] = add("MERGE", [purse, pay], [("purse", gold + paid, payee)])
    report("ulsan", lines)


# ## The checks


def check_long_history(collector):
    report_long_history()
    collector.restart()
    report("seoul", trades("seoul"), "resent")
    assert ask("FORKS") == [SWORD_FORK]
    assert ask("GAPS") == ask("UNBALANCED") == []
    assert ask(f"ORIGIN sword@busan.{MOVES + 1}") == [SWORD_FORK]
    assert len(ask("HISTORY sword")) == 2 * MOVES + 4
    trace = ask("TRACE sword@seoul.1")
    assert trace[0] == SWORD_FORK and len(trace) == 2 * MOVES + 3
    assert [line for line in trace if line.startswith("held ")] == [
        f"held sword@{world}.{MOVES + 1} 1 월광검 민지" for world in ["busan", "seoul"]
    ]
    assert ask("RECALL") == [
        SWORD_FORK,
        "owes 민지 1 월광검",
        f"take sword@seoul.{MOVES + 1} 1 of 1 월광검 민지",
    ]


def check_queries_sent_together(_collector):
    """An answer that's ready doesn't wait for the queries behind it."""
    report_long_history()
    client = Client("STAFF token-of-the-analyst-yuna")
    slow_queries = [f"ORIGIN sword@busan.{MOVES}"] * 8
    began = time.monotonic()
    client.send(["FORKS"] + slow_queries)
    assert client.read_answer() == [SWORD_FORK]
    first = time.monotonic() - began
    for _ in slow_queries:
        assert client.read_answer() == [SWORD_FORK]
    total = time.monotonic() - began
    assert first < total / 2, f"the first answer took {first:.1f} s of {total:.1f} s"


def check_largest_events(_collector):
    report_largest_events()
    assert len(ask(f"TRACE {LONG_NAMES[0]}@{LONG_WORLD}.1")) == 20 + 100


def expect_gem_lists(earlier_forks, uses, made):
    """No proof sees into the indexes on disk, so this compares them with the uses, in order."""
    counts = collections.Counter(uses)
    by_last_use = reversed(dict.fromkeys(reversed(uses)))
    forks = []
    for n in by_last_use:
        surplus = f"{n * (counts[n] - 1)} ruby" if n <= made else "unknown"
        if counts[n] >= 2:
            forks.append(f"fork gem{n}@jeju.{n} consumed {counts[n]} surplus {surplus}")
    assert ask("FORKS") == earlier_forks + forks
    assert ask("GAPS") == [f"pending gem{n}@jeju.{n}" for n in counts if n > made]


def check_long_lists(collector):
    """Forks and gaps are added, reordered and filled, with a kill after each round."""
    report_payments()
    earlier_forks = ask("FORKS")

    def compare(uses, made):
        expect_gem_lists(earlier_forks, uses, made)
        collector.restart()
        expect_gem_lists(earlier_forks, uses, made)

    report_gems(after_each_round=compare)
    assert [line for line in ask("RECALL") if line.startswith("fork ")] == ask("FORKS")


def reconnect_world():
    client = Client("WORLD token-of-the-world-busan")
    serial = int(client.greeting.removeprefix("OK ")) + 1
    client.send([f"CREATE {serial} {NOON} > ore{serial}:iron:5:하나"])
    assert client.read() == f"OK {serial} new"


def ask_for_checkpoint(client):
    client.send(["CHECKPOINT"])
    assert client.read().startswith("OK ")


def list_worlds():
    assert len(ask("WORLDS")) == len(WORLDS)


def longest_wait(errand, crowd):
    """Runs a short errand again and again, until the crowd has been served."""
    longest = 0
    while concurrent.futures.wait(crowd, timeout=0.1).not_done:
        began = time.monotonic()
        errand()
        longest = max(longest, time.monotonic() - began)
    return longest


def check_crowd(collector):
    """Nothing short waits for long queries. The limit is relative, so that it suits any machine."""
    report_long_history()
    report_gems()  # These make FORKS and GAPS long.
    collector.restart()
    queries = [
        f"ORIGIN sword@busan.{MOVES // 2}",
        f"TRACE sword@busan.{MOVES // 2}",
        "RECALL sword@seoul.1",
        "FORKS",
        "GAPS",
    ]
    expected = {query: ask(query) for query in queries}
    asked = random.Random(5).choices(queries, k=CROWD)
    connected = Client("WORLD token-of-the-world-seoul")
    errands = {
        "a world that reconnects": reconnect_world,
        "a world that's connected": lambda: ask_for_checkpoint(connected),
        "a short query": list_worlds,
    }

    began = time.monotonic()
    with concurrent.futures.ThreadPoolExecutor(CROWD + len(errands)) as pool:
        crowd = [pool.submit(ask, query) for query in asked]
        waits = {name: pool.submit(longest_wait, errand, crowd) for name, errand in errands.items()}
    total = time.monotonic() - began

    assert [answer.result() for answer in crowd] == [expected[query] for query in asked]
    held_up = {name: wait.result() for name, wait in waits.items() if wait.result() > total / 4}
    assert not held_up, f"of {total:.1f} s, these waited: {held_up}"


def expect_rivals(rivals):
    """Each is the serial that Seoul sent it under, its stacks, and its disputed inputs."""
    expected = []
    for serial, stacks, disputed in rivals:
        expected.append(f"rival seoul.{serial} {NOON[:-1]}.000Z CRAFT {stacks}")
        expected += [f"disputed {version}" for version in disputed]
    assert [line for line in ask("FORKS") if not line.startswith("fork ")] == expected


def check_rivals(collector):
    """No proof sees into the index that closes a rival, so this tries it on disk."""
    report_long_history()
    report_largest_events()
    report_gems()  # These make the index span several files.
    inputs = longest_versions(1)
    rivals = [(1, sides(inputs, largest_stacks()), inputs)]
    for n in range(2, RIVALS + 1):
        sword = f"sword@seoul.{n}"
        rivals.append((2 - n % 2, f"{sword} > shard:shard:{n}:하나", [sword]))
    for serial, stacks, _ in rivals * 2:
        refuse("seoul", f"CRAFT {serial} {NOON} {stacks}", f"conflict {serial}")

    # This one is closed from the start, by the trades that were recorded long before it.
    refuse("seoul", f"MOVE 1 {NOON} sword@seoul.7 > sword:월광검:1:민지", "conflict 1")
    refuse("jeju", "x" * 70_000, "long")
    collector.restart()
    expect_rivals(rivals)
    refused = [line for line in ask("WORLDS") if line.startswith("refused ")]
    assert refused == ["refused jeju long", "refused seoul conflict 1"]

    renumbered = enumerate(rivals[1::2], next_serial("seoul"))
    report("seoul", [f"CRAFT {serial} {NOON} {stacks}" for serial, (_, stacks, _) in renumbered])
    collector.restart()
    expect_rivals(rivals[::2])

    # The swords that those consumed are now forks, all along one history.
    forks = [line.split(" ")[1] for line in ask(f"ORIGIN sword@seoul.{MOVES + 1}")]
    assert forks == ["sword@seoul.1"] + [sword for _, _, [sword] in rivals[1::2]]


def seconds_for(*queries):
    began = time.monotonic()
    for query in queries:
        ask(query)
    return time.monotonic() - began


def check_recall(_collector):
    """It adds up, and takes at most twice as long as tracing the same events."""
    report_long_history()
    report_payments()

    # Other tests share the machine, and may slow one side of a round, so the middle round counts.
    traces = ["TRACE mint@ulsan.1", "TRACE sword@seoul.1"]
    ratios = sorted(seconds_for("RECALL") / seconds_for(*traces) for _ in range(3))
    assert ratios[1] < 2, f"it took this many times as long as tracing: {ratios}"

    lines = ask("RECALL")
    rows = [line.split(" ") for line in lines if " gold" in line]
    surpluses = [int(row[5]) for row in rows if row[0] == "fork"]
    assert len(surpluses) == 1_000 and ask("FORKS") == [SWORD_FORK] + lines[1:1_001]
    for group in ["owes", "take"]:
        assert sum(int(row[2]) for row in rows if row[0] == group) == sum(surpluses)


def check_seizures(collector):
    """Ulsan seizes all the gold that it's told to, and after a kill none of it is asked for."""
    report_long_history()  # Its sword isn't seized, and has to stay owed.
    report_payments()
    before = ask("RECALL")
    takes = [line.split(" ") for line in before if line.startswith("take ") and " gold " in line]
    lines, seized = [], []
    for serial, (_, version, share, _, gold, _, holder) in enumerate(takes, next_serial("ulsan")):
        left = int(gold) - int(share)
        kept = f" purse:gold:{left}:{holder}" if left else ""
        lines.append(f"SEIZE {serial} {NOON} {version} >{kept}")
        seized.append(f"lost ulsan.{serial} {share} gold seized")
    report("ulsan", lines)
    collector.restart()

    the_rest = [line for line in before if line.startswith("fork ") or " gold" not in line]
    assert seized and ask("RECALL") == the_rest + seized
    assert ask("UNBALANCED") == []


def check_change(_collector):
    """Copies of 100 of the largest stacks go through crafts that each use up one unit of each."""
    name = "n" * 128
    lines = [
        f"CREATE 1 {NOON} {sides([], largest_stacks(MOST, name))}",
        f"CRAFT 2 {NOON} {sides(longest_versions(1), [])}",
    ]
    inputs, spent = longest_versions(1), []
    for used, serial in enumerate(range(3, 3 + CRAFTS), 1):
        lines.append(f"CRAFT {serial} {NOON} {sides(inputs, largest_stacks(MOST - used, name))}")
        spent.append(f"spent {inputs[-1]} 100 {name} {name}")
        inputs = longest_versions(serial)
    report(LONG_WORLD, lines)

    left = MOST - CRAFTS
    takes = [f"take {version} {left} of {left} {name} {name}" for version in inputs]
    amounts = [line for line in ask("RECALL") if not line.startswith("fork ")]
    assert amounts == [f"owes {name} {100 * MOST} {name}"] + takes + spent


def check_gains(collector):
    """Every move in a long history gains a unit, and ORIGIN has them all after a kill."""
    serials = range(2, 2 + MOVES)
    moves = [f"MOVE {n} {NOON} jade@jeju.{n - 1} > jade:jade:{n}:민지" for n in serials]
    report("jeju", [f"CREATE 1 {NOON} > jade:jade:1:민지"] + moves)
    collector.restart()
    gains = [f"unbalanced jeju.{n} gained 1 jade" for n in serials]
    assert ask(f"ORIGIN jade@jeju.{serials[-1]}") == gains


def run(check):
    print(check.__name__, flush=True)
    with tempfile.TemporaryDirectory(dir=".") as folder:
        collector = Collector(folder)
        try:
            check(collector)
            collector.stop()
        finally:
            collector.kill()


checks = {name: check for name, check in globals().items() if name.startswith("check_")}
for chosen in sys.argv[1:] or checks:
    run(checks[chosen])
