#!/usr/bin/env python3
"""Kills Chromium a second after an edit, and starts it again on a colleague's link."""
import sys
import urllib.parse

from support import chromium

# The enlargement, the size of handle 1, and whether the page asks "Replace your audit?".
ASKING, MINE, THEIRS = [200, 31, True], [200, 31, False], [150, 32, False]


def run(profile, **asked):
    return chromium.visit(f"link.html#{urllib.parse.urlencode(asked, doseq=True)}", profile)


def follow(link, has_work, delay, presses, expected):
    with chromium.new_profile() as profile:
        if has_work:
            run(profile, job="edit")
        seen = run(profile, job="follow", link=link, delay=delay, press=presses)
    if seen != expected:
        sys.exit(f"With {presses} and a delay of {delay} ms, the page showed {seen} and not {expected}.")


def main():
    with chromium.new_profile() as profile:
        link = run(profile, job="share")
    follow(link, False, 0, [], [THEIRS])
    follow(link, True, 0, ["Cancel"], [ASKING, MINE])

    # On a slow disk, what the crash took comes back late.
    for delay in [0, 3000]:
        follow(link, True, delay, ["Replace", "Undo"], [ASKING, THEIRS, MINE])


main()
