#!/usr/bin/env python3
"""Takes the CSS that the built page shows, and has Chromium apply it at every width, zoomed too."""
import base64
import itertools
import json
import struct
import sys

from support import chromium

# It rises, falls, jumps both ways, stays level, and has a stretch of one pixel.
HANDLES = [
    {"width": 321, "size": 16.01, "jump_from": 12},
    {"width": 767, "size": 54, "jump_from": 40.5},
    {"width": 1024, "size": 33.33},
    {"width": 1280, "size": 33.33},
    {"width": 1281, "size": 240},
    {"width": 2000, "size": 12, "jump_from": 240},
    {"width": 3840, "size": 100},
]

# Each of these is one clamp(): with decimals, with divisions, falling, and as steep as can be.
RAMPS = [
    [{"width": 400, "size": 24}, {"width": 1800, "size": 80}],
    [{"width": 361, "size": 16.01}, {"width": 700, "size": 96}],
    [{"width": 1, "size": 240}, {"width": 3840, "size": 12.01}],
    [{"width": 3836, "size": 12}, {"width": 3839, "size": 239.99}],
]

# Chromium prints a size to six digits.
TOLERANCE = 0.001

ZOOMS = [100, 110, 200, 500]


def size_before(handle):
    return handle.get("jump_from", handle["size"])


def expected_size(handles, width):
    if width < handles[0]["width"]:
        return size_before(handles[0])
    for left, right in zip(handles, handles[1:]):
        if width < right["width"]:
            share = (width - left["width"]) / (right["width"] - left["width"])
            return left["size"] + share * (size_before(right) - left["size"])
    return handles[-1]["size"]


def page_width(window, zoom):
    """Chromium keeps this as a 32-bit float, which shows on the stretch of one pixel."""
    return struct.unpack("f", struct.pack("f", window * 100 / zoom))[0]


def measure(handles, zoom):
    audit = {
        "curves": [["body", {"handles": handles}]],
        "requirement": {"enlargement": 200, "zooms": [500], "widths": {"from": 1, "to": 3840}},
    }
    encoded = base64.b64encode(json.dumps(audit).encode()).decode()

    with chromium.new_profile() as profile:
        chromium.set_zoom(profile, zoom)
        return chromium.visit(f"measure.html#audit={encoded}", profile)


def main():
    for handles, zoom in itertools.product([HANDLES, *RAMPS], ZOOMS):
        measured = measure(handles, zoom)
        if round(measured["zoom"]) != zoom:
            chromium.skip(f"This Chromium can't be zoomed to {zoom}%.")
        if ("clamp(" in measured["css"]) != (handles in RAMPS):
            sys.exit(f"This has the wrong form for {handles}:\n{measured['css']}")
        for window, size in zip(range(1, 3841), measured["sizes"], strict=True):
            expected = expected_size(handles, page_width(window, zoom))
            if abs(size - expected) > TOLERANCE:
                sys.exit(f"At {window} px and {zoom}%, the size is {size} and not {expected}:\n"
                         + measured["css"])


main()
