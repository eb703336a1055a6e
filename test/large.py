#!/usr/bin/env python3
# Runs the built program on a large show and at the largest width, and reads its pictures with
# Python's own XML and zlib.
import base64
import os
import pathlib
import random
import re
import struct
import subprocess
import time
import xml.etree.ElementTree as xml
import zlib

EXAMPLE = pathlib.Path(__file__).resolve().parent.parent / "examples" / "dream.show"


def run(*arguments):
    command = [os.environ["PROGRAM"], *arguments]
    return subprocess.run(command, check=True, stdout=subprocess.PIPE, encoding="utf-8").stdout


def svg_as_ppm(path):
    address = xml.parse(path).find("{http://www.w3.org/2000/svg}image").get("href")
    png = base64.b64decode(address.split(",")[1])
    chunks, at = {}, 8
    while at < len(png):
        end = at + 8 + int.from_bytes(png[at : at + 4], "big")
        assert zlib.crc32(png[at + 4 : end]) == int.from_bytes(png[end : end + 4], "big")
        chunks[png[at + 4 : at + 8]] = png[at + 8 : end]
        at = end + 4
    width, height = struct.unpack(">II", chunks[b"IHDR"][:8])
    rows, stride = zlib.decompress(chunks[b"IDAT"]), 1 + 3 * width
    pixels = b"".join(rows[y * stride + 1 : (y + 1) * stride] for y in range(height))
    return b"P6\n%d %d\n255\n" % (width, height) + pixels


def test_an_svg_holds_the_same_picture_as_a_ppm():
    assert run(EXAMPLE, "both") == run(EXAMPLE, "both", "--format", "ppm")
    assert svg_as_ppm("both/cue-01.svg") == pathlib.Path("both/cue-01.ppm").read_bytes()


def test_the_largest_width_changes_nothing_on_the_sheet():
    assert run(EXAMPLE, "wide", "-w", "3840", "-f", "ppm") == run(EXAMPLE, "narrow", "-w", "16")
    assert os.path.getsize("wide/cue-05.ppm") == len("P6\n3840 2160\n255\n") + 3840 * 2160 * 3


def test_a_large_rig_keeps_its_ranges_and_locks():
    rng = random.Random(1)
    lines = ["full 255", "stage size 12 5 6 floor f0 backdrop f1"]
    for n in range(30):
        for kind in ["fabric", "filter"]:
            lines.append(f"{kind} f{n} " + " ".join(str(rng.randrange(101)) for _ in range(8)))
        lines.append(f"actor a{n} at {n % 10 - 4.5} 0 {1 + 2 * (n // 10)} wears f{n}")
    for n in range(24):
        limit = "lock 77" if n == 0 else f"range {n} {255 - n}"
        lines.append(f"lamp l{n} at {n / 2 - 6} 4 -3 aim 0 1 3 beam 80 power 30 filter f{n} {limit}")
    for n in range(20):
        lines.append(f"cue c{n} want #{rng.randrange(1 << 24):06x} on a{n % 10} lock l1 {n + 1}")
    pathlib.Path("large.show").write_text("\n".join(lines))

    cues = run("large.show", "large", "-w", "320").split("\n\n")
    assert len(cues) == 20 and len(os.listdir("large")) == 24 + 20
    for n, cue in enumerate(cues):
        levels = [int(level) for level in re.findall(r"l\d+ (\d+)", cue.splitlines()[1])]
        assert len(levels) == 24 and levels[:2] == [77, n + 1]
        assert all(lamp <= level <= 255 - lamp for lamp, level in enumerate(levels))
        assert "  Achieved  #" in cue and "  Miss      ΔE " in cue


def test_sixty_chained_cues_take_under_a_minute():
    rng = random.Random(2)
    lines = ["fabric muslin 82 84 85 85 85 85 85 85", "stage size 12 5 6 floor muslin backdrop muslin"]
    for n in range(12):
        lines.append(f"filter f{n} " + " ".join(str(rng.randrange(101)) for _ in range(8)))
        lines.append(f"lamp l{n} at {n - 5.5} 4 -1 aim {n - 5.5} 2 6 beam 120 power 60 filter f{n}")
    limits = [[100, 20, 5][n % 3] for n in range(60)]
    for n, limit in enumerate(limits):
        lines.append(f"cue c{n} within {limit}" + (f" from c{n - 1}" if n else ""))
        for x in [-4.5, -1.5, 1.5, 4.5]:
            lines.append(f"  want #{bytes(rng.randrange(130, 190) for _ in 'rgb').hex()} spot {x} 2 6")
    pathlib.Path("chain.show").write_text("\n".join(lines))

    start = time.monotonic()
    cues = run("chain.show", "chain", "-w", "320").split("\n\n")
    assert time.monotonic() - start < 60 and len(cues) == 60
    rests = [0] * 12
    for cue, limit in zip(cues, limits):
        levels = [int(level) for level in re.findall(r"l\d+ (\d+)", cue.splitlines()[1])]
        assert len(levels) == 12 and cue.count("  Miss  ") == 4 and "  Total     ΔE " in cue
        assert all(abs(level - rest) <= limit for level, rest in zip(levels, rests))
        rests = levels


test_an_svg_holds_the_same_picture_as_a_ppm()
test_the_largest_width_changes_nothing_on_the_sheet()
test_a_large_rig_keeps_its_ranges_and_locks()
test_sixty_chained_cues_take_under_a_minute()
