#!/usr/bin/env python3
"""Tries the clues in clues.py on normal sheets.

Give this a number to try that many seeds.
"""
import sys

from clues import DEFAULT_SIZE, check_guesses

OTHER_SIZES = [(2, 1), (2, 3), (3, 4), (5, 7)]

if __name__ == "__main__":
    seed_count = int(sys.argv[1]) if len(sys.argv) > 1 else 300
    sheets = [(1000 + i, DEFAULT_SIZE) for i in range(seed_count)]
    check_guesses(sheets + [(1000 + i, size) for size in OTHER_SIZES for i in range(seed_count // 10)])
