#!/usr/bin/env python3
"""Kills Chromium a few seconds after each edit, and expects the next visit to have that edit."""
import sys

from support import chromium


def main():
    saved = 96
    with chromium.new_profile() as profile:
        for size in [70, 80, 90]:
            found = float(chromium.visit(f"edit.html#{size}", profile))
            if found != saved:
                sys.exit(f"The handle is {found} px, though it was left at {saved} px.")
            saved = size


main()
