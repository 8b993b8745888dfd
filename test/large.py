#!/usr/bin/env python3
"""Runs the built program, $PROGRAM, on large shows, and reads its frames with another zlib."""
import os
import random
import struct
import subprocess
import zlib

WIDTH, HEIGHT = 48, 32
STACKS = 5
SLIDES_PER_STACK = 3 * 80


def chunk(name, body):
    return struct.pack(">I", len(body)) + name + body + struct.pack(">I", zlib.crc32(name + body))


def rows_of(number):
    noise = random.Random(number)
    return [noise.randbytes(3 * WIDTH) for _ in range(HEIGHT)]


def write_picture(number):
    header = struct.pack(">IIBBBBB", WIDTH, HEIGHT, 8, 2, 0, 0, 0)
    pixels = zlib.compress(b"".join(b"\0" + row for row in rows_of(number)))
    with open(f"art/{number}.png", "wb") as file:
        file.write(b"\x89PNG\r\n\x1a\n" + chunk(b"IHDR", header) + chunk(b"IDAT", pixels))
        file.write(chunk(b"IEND", b""))


def read_screen(tick):
    with open(f"out/frames/{tick:08}.png", "rb") as file:
        data = file.read()
    (width,) = struct.unpack(">I", data[16:20])
    stream = data[41:-16]
    assert data[33:] == chunk(b"IDAT", stream) + chunk(b"IEND", b"")

    filtered, stride = zlib.decompress(stream), 1 + 3 * width
    rows = [bytes(3 * width)]
    for start in range(0, HEIGHT * stride, stride):
        assert filtered[start] == 2  # Each row is a difference from the one above.
        differences = filtered[start + 1 : start + stride]
        rows.append(bytes((up + change) % 256 for up, change in zip(rows[-1], differences)))
    return rows[1:]


def run(lines, *options):
    with open("show.txt", "w") as file:
        file.write("\n".join([f"slide {WIDTH}x{HEIGHT}"] + lines))
    command = [os.environ["PROGRAM"], "show.txt", "art", "out", *options]
    return subprocess.run(command, capture_output=True, text=True)


def check_full_trays():
    """Fifteen projectors show 1,200 slides in 24 minutes, and have no room for another."""
    lines = [f"stack s{stack} 3 at {stack * WIDTH},0" for stack in range(STACKS)]
    for number in range(STACKS * SLIDES_PER_STACK):
        write_picture(number)
        lines.append(f"{number // STACKS * 6} s{number % STACKS} dissolve 2 {number}.png")

    result = run(lines, "--from", "2", "--every", "6")
    assert result.stdout.startswith("1,200 cues in 23:56.00, with 1,200 slides in 15 trays"), result
    assert os.path.getsize("out/cues.bin") < 24 * 60
    for turn in range(SLIDES_PER_STACK):
        pictures = [rows_of(turn * STACKS + stack) for stack in range(STACKS)]
        assert read_screen(200 + 600 * turn) == [b"".join(row) for row in zip(*pictures)], turn

    result = run(lines + ["24:00 s0 cut 0.png"])
    assert result.returncode == 1 and "the cue at 24:00.00" in result.stderr, result


def check_all_day():
    """The same trays go home after every showing, and the last showing on the clock is like the first."""
    lines = ["tray 140"] + [f"stack s{stack} 3 at {stack * WIDTH},0" for stack in range(STACKS)]
    for number in range(STACKS * SLIDES_PER_STACK):
        lines.append(f"{number // STACKS * 6} s{number % STACKS} dissolve 2 {number}.png")
    lines += [f"24:00 s{stack} dissolve 2 black" for stack in range(STACKS)]

    # From slot 80 of 140, a tray goes forward by 61.
    result = run(lines + ["30:00 loop"], "--from", "99:30:02", "--to", "99:59:59.99", "--every", "6")
    assert result.stdout.endswith("loop: every 30:00.00, and no sooner than 25:15.50\n"), result
    for turn in range(SLIDES_PER_STACK):
        pictures = [rows_of(turn * STACKS + stack) for stack in range(STACKS)]
        assert read_screen(35_820_200 + 600 * turn) == [b"".join(row) for row in zip(*pictures)], turn


def check_pieces():
    """Thousands of frames stay untouched, up to the last tick on the clock, even with no stamp."""
    lines = ["stack s 1", "0 s cut 0.png", "5 s cut black", "10 loop"]
    assert "preview: 3,600 frames\n" in run(lines, "--to", "99:59:59.99", "--every", "100").stdout
    before = {entry.name: entry.stat() for entry in os.scandir("out/frames")}

    result = run(lines, "--keep-frames", "--from", "99:59:59.99", "--to", "99:59:59.99")
    assert "preview: 1 frame, and 3,600 kept\n" in result.stdout, result
    os.remove("out/.preview-stamp")
    result = run(lines, "--keep-frames", "--no-frames")
    assert "preview: 0 frames, and 3,601 kept\n" in result.stdout, result

    assert sorted(os.listdir("out/frames")) == sorted(before) + ["35999999.png"]
    for name, old in before.items():
        new = os.stat(f"out/frames/{name}")
        assert (new.st_ino, new.st_mtime_ns) == (old.st_ino, old.st_mtime_ns), name


def check_longest_show():
    """An animation runs for as long as the clock can count, and its last step is still on time."""
    result = run(["stack s 3", "0.99 s animate 1 x119999 0.png 1.png 2.png"], "--from", "99:59:57.98")
    assert result.stdout.startswith("359,997 cues in 99:59:57.99"), result
    assert [row[: 3 * WIDTH] for row in read_screen(35_999_798)] == rows_of(2)


def check_longest_round():
    """A round of 100,000 steps is written once, however often it's played."""
    levels = random.Random(1)
    steps = " ".join(f"0.png@{levels.randint(1, 100)}%" for _ in range(100_000))
    sizes = []
    for rounds in (1, 10):
        result = run(["stack s 1", f"0 s animate 0.01 x{rounds} {steps}"], "--no-frames")
        assert result.returncode == 0, result
        sizes.append(os.path.getsize("out/cues.bin"))
    assert sizes[1] < sizes[0] + 32, sizes


os.mkdir("art")
check_full_trays()
check_all_day()
check_pieces()
check_longest_show()
check_longest_round()
