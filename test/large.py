#!/usr/bin/env python3
"""Runs the built program, $PROGRAM, on large traces.

The writer here is made from FORMAT.md alone, and knows what each loss should cost.
An argument sets the number of frames, for timing a larger trace by hand.
"""
import collections
import os
import random
import subprocess
import sys

NAME, BEGIN, FRAME, END, POST, RECEIVE = range(1, 7)


def crc_of_byte(value):
    for _ in range(8):
        value = (value >> 1) ^ (0x82F63B78 if value & 1 else 0)
    return value


CRC_TABLE = [crc_of_byte(byte) for byte in range(256)]


def in_envelope(body):
    crc = 0xFFFFFFFF
    for byte in body:
        crc = CRC_TABLE[(crc ^ byte) & 0xFF] ^ (crc >> 8)
    checked = body + (crc ^ 0xFFFFFFFF).to_bytes(4, "little")
    return b"\xc0" + checked.replace(b"\xdb", b"\xdb\xdd").replace(b"\xc0", b"\xdb\xdc") + b"\xc0"


def number(value):
    out = bytearray()
    while value >= 0x80:
        out.append(value & 0x7F | 0x80)
        value >>= 7
    return bytes(out) + bytes([value])


def text(value):
    return number(len(value.encode())) + value.encode()


class Thread:
    """Writes one thread's packets, loses some, and adds up the tasks that should survive."""

    def __init__(self, file, thread_id, loss_rate=0):
        self.file, self.id, self.loss_rate = file, thread_id, loss_rate
        self.sequence, self.clock, self.count = 0, 0, 0
        self.open, self.durations = [], collections.defaultdict(list)
        self.start_packet()

    def start_packet(self):
        self.body = bytearray(b"\x01" + number(self.id) + number(self.sequence))
        if self.sequence % 4 == 0:
            self.body += b"\x01" + number(self.clock) + text(f"T{self.id}")
            self.names, self.is_readable = {}, True
        else:
            self.body += b"\x00"
        self.is_lost = random.random() < self.loss_rate
        if self.is_lost:
            self.is_readable, self.open = False, []

    def flush(self):
        if not self.is_lost:
            self.file.write(in_envelope(bytes(self.body)))
        self.sequence += 1
        self.start_packet()

    def add(self, kind, time, *fields):
        self.body += bytes([kind]) + b"".join(map(number, (time - self.clock, *fields)))
        self.clock = time
        self.count += 1
        if self.count % 101 == 0:
            self.flush()

    def begin(self, time, name, frame=None):
        if name not in self.names:
            self.names[name] = len(self.names)
            self.body += bytes([NAME]) + number(self.names[name]) + text(name)
        if self.is_readable:
            self.open.append((name, time, len(self.durations[name])))
        if frame is None:
            self.add(BEGIN, time, self.names[name])
        else:
            self.add(FRAME, time, self.names[name], frame)

    def end(self, time):
        if self.open:
            # A task that ends takes the place of those of its name that ended inside it.
            name, start, earlier_count = self.open.pop()
            self.durations[name][earlier_count:] = [time - start]
        self.add(END, time)


def run(*arguments):
    command = [os.environ["PROGRAM"], *arguments]
    outcome = subprocess.run(command, capture_output=True, text=True, timeout=120)
    assert outcome.returncode == 0, outcome.stderr
    return outcome


def salvage(*arguments):
    return run(*arguments).stdout


def milliseconds(nanoseconds):
    return f"{nanoseconds // 10**6}.{nanoseconds % 10**6:06}"


def check_lossy_recording(frame_count):
    with open("lossy.trace", "wb") as file:
        threads = [Thread(file, thread_id, loss_rate=0.03) for thread_id in range(4)]
        time = 2**60  # A float couldn't hold these times.
        for frame in range(frame_count):
            for stage, thread in enumerate(threads):
                thread.begin(time, f"Stage{stage}", frame if stage == 3 else None)
                thread.add(RECEIVE, time, 4 * frame + stage)
                for depth in (1, 3):
                    for _ in range(depth):
                        thread.begin(time, f"Work{random.randrange(50)}")
                        time += random.randrange(10**6)
                    for _ in range(depth):
                        thread.end(time)
                thread.add(POST, time, 4 * frame + stage + 1)
                thread.end(time)
        for thread in threads:
            thread.flush()

    expected = collections.Counter()
    for thread in threads:
        expected.update({name: sum(times) for name, times in thread.durations.items()})
    rows = [line.split() for line in salvage("summary", "lossy.trace").split("\n\n")[1].splitlines()]
    assert rows[-1][:2] == ["(no", "beginning)"]
    assert {row[0]: row[1] for row in rows[1:-1]} == {
        name: milliseconds(total) for name, total in expected.items()
    }

    salvage("extract", "lossy.trace", "--out", "cut.trace")
    assert salvage("frames", "cut.trace").splitlines()[1].split() == (
        salvage("frames", "lossy.trace").splitlines()[1].split()
    )
    cut_lines = set(salvage("tasks", "cut.trace").splitlines())
    extra_lines = cut_lines - set(salvage("tasks", "lossy.trace").splitlines())
    assert extra_lines <= {"  -- loss: the writer left out events --"}, extra_lines

    rows = [line.split() for line in salvage("delays", "lossy.trace").splitlines()]
    assert rows[-1][2] == "incomplete"
    for row in rows[1], rows[-1]:
        salvage("extract", "lossy.trace", "--out", "cut.trace", "--delays", "--frame", row[0])
        assert row in [line.split() for line in salvage("delays", "cut.trace").splitlines()]


def check_long_chain_and_deep_nesting(size):
    """Each of many threads waits on the one before, and the last has a deeply nested frame."""
    with open("chain.trace", "wb") as file:
        for link in range(size):
            thread = Thread(file, link)
            thread.begin(link, "Relay")
            thread.add(RECEIVE, link, link)
            thread.add(POST, link, link + 1)
            thread.end(link)
            thread.flush()
        thread = Thread(file, size)
        for depth in range(size):
            thread.begin(size, "Nested", 1 if depth == 0 else None)
        thread.add(RECEIVE, size, size)
        for _ in range(size):
            thread.end(size)
        thread.flush()

    report = salvage("extract", "chain.trace", "--out", "cut.trace")
    assert report.endswith(f"Wrote {6 * size + 1:,} events from {size + 1:,} threads.\n")
    assert salvage("tasks", "cut.trace") == salvage("tasks", "chain.trace")
    assert salvage("summary", "cut.trace") == salvage("summary", "chain.trace")


def check_message_loops(frame_count):
    """With --loop, a frame in threads' message loops takes just the work that it would without them."""
    for path, has_loops in ("plain.trace", False), ("looping.trace", True):
        with open(path, "wb") as file:
            threads = [Thread(file, thread_id) for thread_id in range(4)]
            if has_loops:
                for thread in threads:
                    thread.begin(0, f"Loop{thread.id % 2}")
            for step in range(4 * frame_count):
                thread = threads[step % 4]
                thread.begin(step, "Stage", step // 4 if step % 4 == 3 else None)
                thread.add(RECEIVE, step, step)
                thread.add(POST, step, step + 1)
                thread.end(step + 1)
            for thread in threads:
                if has_loops and thread.id > 0:
                    thread.end(4 * frame_count)
                thread.flush()

    options = ["--out", "cut.trace", "--frame", str(frame_count - 2)]
    plain = salvage("extract", "plain.trace", *options)
    looping = salvage("extract", "looping.trace", *options, "--loop", "Loop0", "--loop", "Loop1")
    assert plain.endswith("Wrote 20 events from 4 threads.\n")
    assert looping == plain.replace("Wrote 20", "Wrote 27")  # Three of the four loops end.

    def loop_rows(path):
        return [row.split() for row in salvage("summary", path).splitlines() if row.startswith("Loop")]

    assert loop_rows("cut.trace") == loop_rows("looping.trace")


def check_backlog(frame_count):
    """Every frame is requested at the start, and waits behind all of the earlier ones."""
    for path, has_one_number in ("backlog.trace", False), ("stages.trace", True):
        with open(path, "wb") as file:
            poster, drawer = Thread(file, 0), Thread(file, 1)
            drawer.begin(0, "Loop")
            for frame in range(frame_count):
                poster.add(POST, 0, frame)
                drawer.begin(4 * frame, "Run")
                drawer.add(RECEIVE, 4 * frame, frame)
                drawer.begin(4 * frame + 1, "Draw", 0 if has_one_number else frame)
                drawer.end(4 * frame + 3)
                drawer.end(4 * frame + 3)
            poster.flush()
            drawer.flush()

    last = frame_count - 1
    for options in [], ["--loop", "Loop"]:
        lines = salvage("delays", "backlog.trace", "--budget", "0.000007", *options).splitlines()
        assert [line.split() for line in lines[1:-1]] == [
            [str(frame), "0.000000", milliseconds(4 * frame + 3), "1"] for frame in range(last, 1, -1)
        ]
        assert lines[-1] == f"Over budget: {frame_count - 2}. Within: 2. Incomplete: 0."

    for path, waits in ("backlog.trace", [last]), ("stages.trace", range(frame_count)):
        report = salvage("extract", path, "--out", "cut.trace", "--delays", "--loop", "Loop")
        assert [line[8:] for line in report.splitlines() if line.startswith(" " * 8)] == [
            f"{milliseconds(share * ahead)} ms {activity}"
            for ahead in waits
            if ahead > 0
            for share, activity in [(2, "in Run > Draw"), (1, "in Run"), (1, "idle")]
        ]
        assert report.endswith(f"Wrote {5 * frame_count + len(waits) + 1:,} events from 2 threads.\n")


def check_short_tasks(size):
    """A deeply nested frame has many short tasks, of which every tenth receives a link."""
    for path, has_noise in ("noisy.trace", True), ("quiet.trace", False):
        with open(path, "wb") as file:
            poster, drawer = Thread(file, 0), Thread(file, 1)
            time = 2**60
            for depth in range(size):
                drawer.begin(time, "Nested", 1 if depth == 0 else None)
            for node in range(size):
                has_link, duration = node % 10 == 0, 1000 if node % 7 == 0 else 999
                if has_link:
                    poster.begin(time, "Request")
                    poster.add(POST, time, node)
                    poster.end(time)
                if has_noise or has_link or duration == 1000:
                    drawer.begin(time, "Node")
                    if has_link:
                        drawer.add(RECEIVE, time, node)
                    if has_noise:
                        drawer.begin(time + 1, "Match")
                        drawer.end(time + 2)
                    drawer.end(time + duration)
                time += duration
            for _ in range(size):
                drawer.end(time)
            poster.flush()
            drawer.flush()

    for options in [], ["--delays"]:
        salvage("extract", "noisy.trace", "--out", "cut.trace", "--min-duration", "0.001", *options)
        assert salvage("tasks", "cut.trace") == salvage("tasks", "quiet.trace")


def check_warnings(loss_count):
    """Each of many losses covers two frames in every three, and cuts short a frame of its own."""
    with open("doubtful.trace", "wb") as file:
        drawer, loser = Thread(file, 0), Thread(file, 1)
        drawer.begin(0, "Loop")
        for loss in range(loss_count):
            start = 30 * loss + 30
            for frame in range(3):
                drawer.begin(start + 10 * frame, "Draw", 3 * loss + frame)
                drawer.end(start + 10 * frame + 1)
            loser.begin(start - 4, "Swap", 3 * loss_count + loss)
            loser.add(POST, start + 1, loss)
            loser.flush()
            loser.sequence += 4 - loser.sequence % 4  # The next packet that arrives has a reset marker.
            loser.start_packet()
            loser.add(RECEIVE, start + 10, loss)
        drawer.flush()
        loser.flush()

    options = ["--loop", "Loop", "--loop", "Draw"]
    no_loop = "salvage: no loop is named Draw"
    doubt = "salvage: a loss may have changed the delay of"
    ranges = ", ".join(f"{3 * loss}-{3 * loss + 1}" for loss in range(loss_count))
    assert run("delays", "doubtful.trace", *options).stderr.splitlines() == [
        no_loop,
        f"{doubt} frames {ranges}",
    ]
    assert run("extract", "doubtful.trace", "--out", "cut.trace", "--delays", *options).stderr.splitlines() == [
        no_loop,
        f"{doubt} frame 0",
        f"salvage: frame {3 * loss_count} is incomplete, but took at least 0.000005 ms",
    ]


random.seed(1)
check_lossy_recording(int(sys.argv[1]) if len(sys.argv) > 1 else 20_000)
check_long_chain_and_deep_nesting(50_000)
check_message_loops(10_000)
check_backlog(150_000)
check_short_tasks(100_000)
check_warnings(100_000)
