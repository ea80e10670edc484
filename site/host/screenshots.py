#!/usr/bin/env python3
"""Answers the port Screenshots in ../src/colours.tests, with a line of JSON for each call."""
import json
import struct
import sys
import zlib


def read_png(path):
    """The picture's rows, each with three bytes to a pixel."""
    with open(path, "rb") as file:
        data = file.read()
    width, height, *kind = struct.unpack(">IIBBBBB", data[16:29])
    assert kind == [8, 2, 0, 0, 0], "a screenshot is 8-bit RGB, and isn't interlaced"
    packed, at = b"", 8
    while at < len(data):
        size, name = struct.unpack(">I4s", data[at : at + 8])
        if name == b"IDAT":
            packed += data[at + 8 : at + 8 + size]
        at += size + 12

    lines, stride = zlib.decompress(packed), 1 + 3 * width
    rows = [bytes(3 * width)]
    for at in range(0, height * stride, stride):
        rows.append(unfiltered(lines[at], lines[at + 1 : at + stride], rows[-1]))
    return rows[1:]


def paeth(left, up, corner):
    if up == corner:
        return left
    return min(left, up, corner, key=lambda byte: abs(left + up - corner - byte))


# A PNG stores each byte as its difference from a guess, which each row makes in one of these ways.
GUESSES = [
    lambda left, up, corner: 0,
    lambda left, up, corner: left,
    lambda left, up, corner: up,
    lambda left, up, corner: (left + up) // 2,
    paeth,
]


def unfiltered(way, line, above):
    guess, row = GUESSES[way], bytearray(3)
    for difference, up, corner in zip(line, above, bytes(3) + above):
        row.append((difference + guess(row[-3], up, corner)) % 256)
    return row[3:]


pictures = {}
for request in sys.stdin:
    call = json.loads(request)
    if "reset" in call:
        pictures, answer = {}, None
    else:
        name, left, top, right, bottom = call["args"]
        if name not in pictures:
            pictures[name] = read_png(f"tmp/screenshots/{name}.png")
        rows = pictures[name][top:bottom]
        answer = [list(row[3 * x : 3 * x + 3]) for row in rows for x in range(left, right)]
    print(json.dumps({"ok": answer}), flush=True)
