#!/usr/bin/env python3
"""Pastes the longest and worst stylesheets into the built page, which has to answer each soon."""
import sys

from support import chromium

# The slowest takes about 2 s on an idle machine, and one that's quadratic would take minutes.
MAX_SECONDS = 20

GIVEN_UP = ["open brackets", "open variables", "long sum", "many corners", "many steps",
            "long query", "doubling", "chain", "long variable"]
OTHERS = {"nested lists": "It has no rule", "nested ancestors": "It has no rule",
          "too long": "over 500,000 characters"}


def main():
    with chromium.new_profile() as profile:
        results = chromium.visit("hostile.html", profile, timeout=180)
    for name, result in results.items():
        expected = "takes too long" if name in GIVEN_UP else OTHERS.get(name, "Decided by line")
        if expected not in result.get("said", "") or result["seconds"] > MAX_SECONDS:
            sys.exit(f"The sheet called '{name}' should soon get '{expected}', but got {result}.")


main()
