#!/usr/bin/env python3
"""Has the built page read drawn stylesheets, and compares its curves with Chromium's own sizes."""
import collections
import sys

from support import chromium

SEED, COUNT = sys.argv[1:] or [1, 120]

STYLES = ["h1", "h2", "h3", "h4", "body", "caption"]

# Chromium prints a size to six digits.
TOLERANCE = 0.001


def size_at(handles, width):
    points = [(handle["width"], float(size))
              for handle in handles for size in [handle.get("jump_from") or handle["size"], handle["size"]]]
    if width < points[0][0]:
        return points[0][1]
    for (left, start), (right, end) in zip(points, points[1:]):
        if left <= width < right:
            return start + (end - start) * (width - left) / (right - left)
    return points[-1][1]


def judge(sheet, style):
    """Returns how the style was read, and exits if that was wrong."""
    def fail(why):
        sys.exit(f"{style} {why}, in this sheet:\n{sheet['css']}")

    audit = sheet["audit"]
    if audit is None or style in dict(audit["not_checked"]):
        return "not checked" if sheet["isOdd"] else fail("should have been read")
    curve = dict(audit["curves"]).get(style) or fail("is neither read nor named")
    mark = dict(audit["marks"]).get(style, "exact")
    for width, sizes in sheet["sizes"]:
        found = size_at(curve["handles"], width)
        if mark == "exact":
            is_right = abs(found - sizes[style]) <= TOLERANCE
        else:
            # A corner moves by up to half a pixel, and no drawn line rises 0.5 px in that.
            is_right = width % 1 != 0 or abs(found - min(max(sizes[style], 4), 240)) <= 0.5
        if not is_right:
            fail(f"is {mark}, but has {found} px and not {sizes[style]} at {width}")
    return mark


def main():
    with chromium.new_profile() as profile:
        chromium.set_zoom(profile, 200)  # So a page can be half a pixel wider.
        measured = chromium.visit(f"compare.html#{SEED},{COUNT}", profile, timeout=2 * int(COUNT))
    if round(measured["zoom"]) != 200:
        chromium.skip("This Chromium can't be zoomed to 200%.")

    counts = collections.Counter(judge(sheet, style) for sheet in measured["sheets"] for style in STYLES)
    print(dict(counts))
    if counts["exact"] < counts.total() / 2:
        sys.exit("Too few styles were exact for this to show much.")


main()
