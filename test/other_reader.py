#!/usr/bin/env python3
"""Reads an archive as ARCHIVE.md says to, and checks that it gets just what the package does."""

import math
import struct
import subprocess
import zlib


class Refused(Exception):
    pass


def need(condition):
    if not condition:
        raise Refused


class Chunk:
    def __init__(self, data):
        need(len(data) > 20)
        self.check, self.length, inverse = struct.unpack_from("<IQQ", data)
        size = 21 + self.length // 8
        need(self.length ^ inverse == 2**64 - 1 and size <= len(data))
        self.data = data[:size]
        self.stream = int.from_bytes(self.data[20:], "little")

    def is_intact(self, seed):
        return zlib.crc32(self.data[4:], seed) == self.check

    def read(self, width):
        self.stream, field = divmod(self.stream, 1 << width)
        need(self.stream)  # The last 1 bit isn't part of a field.
        return field

    def read_count(self):
        count = self.read(64)
        need(count <= 65_536)
        return count

    def read_as(self, kind):
        return struct.unpack(kind, struct.pack("<Q", self.read(64)))[0]


class Integer:
    def __init__(self, chunk):
        self.low, self.high = chunk.read_as("<q"), chunk.read_as("<q")
        self.width = (self.high - self.low).bit_length()

    def read(self, chunk):
        value = self.low + chunk.read(self.width)
        need(value <= self.high)
        return [value]


class Number:
    def __init__(self, chunk):
        self.low, self.high, self.width = chunk.read_as("<d"), chunk.read_as("<d"), chunk.read(8)

    def read(self, chunk):
        field, last = chunk.read(self.width), 2**self.width - 1
        return [self.high if field == last else self.low + field * ((self.high - self.low) / last)]


class Joint:
    def __init__(self, chunk):
        self.bits = chunk.read(8)
        self.width = 2 + 3 * self.bits

    def read(self, chunk):
        index, zero = chunk.read(2), 2 ** (self.bits - 1) - 1
        steps = [chunk.read(self.bits) - zero for _ in range(3)]
        whole = 2 * zero**2
        missing = whole - sum(count**2 for count in steps)
        need(missing >= 0 and max(steps) <= zero)
        step = 1 / (zero * math.sqrt(2))
        parts = [math.sqrt(missing / whole)] + [count * step for count in steps]
        return [parts[(i - index) % 4] for i in range(4)]


def read_finished(data):
    """Returns the rate and the frames of an archive that's finished and has no damage."""
    need(data.startswith(b"MARION01"))
    head = Chunk(data[8:])
    need(head.is_intact(0))
    rate = head.read(64), head.read(64)
    fields = [Number(head) for _ in range(3)]
    fields += [Joint(head) for _ in range(head.read_count())]
    fields += [[Integer, Number][head.read(8)](head) for _ in range(head.read_count())]
    need(head.stream == 1)

    frame_bits = sum(field.width for field in fields)
    stride = 33 + 8 * frame_bits
    rest = data[8 + len(head.data) :].rstrip(b"\0")
    blocks = [Chunk(rest[at : at + stride]) for at in range(0, len(rest), stride)]
    need(blocks and len(blocks[-1].data) == len(rest) % stride)

    frames = []
    for number, block in enumerate(blocks):
        need(block.is_intact(head.check) and block.read(64) == number)
        need(block.read(32) == (blocks[0].check if number else 0) and len(frames) == 64 * number)
        for _ in range((block.length - 96) // frame_bits):
            frames.append([value for field in fields for value in field.read(block)])
    return rate, frames


def bits_of(value):
    return struct.unpack("<Q", struct.pack("<d", value))[0] if isinstance(value, float) else value


printed = subprocess.check_output(["stet", "run", "test/sample_archive.stet"], text=True)
archive, *lines = printed.splitlines()
rate, frames = read_finished(bytes.fromhex(archive))
assert rate == (30000, 1001) and len(frames) == len(lines) == 133
for frame, line in zip(frames, lines):
    assert [bits_of(value) for value in frame] == [int(word) for word in line.split()]
