#!/usr/bin/env python3
"""Tries the clues in clues.py on hard sheets, where a curve's height is just where it sits in its chart.

Give this a number to try that many seeds.
"""
import sys

from clues import check_guesses

if __name__ == "__main__":
    seed_count = int(sys.argv[1]) if len(sys.argv) > 1 else 100
    sheets = [(1000 + i, (4, 5, "hard")) for i in range(seed_count)]
    check_guesses(sheets + [(1000 + i, (*size, "hard")) for size in [(2, 2), (3, 6)] for i in range(seed_count // 2)])
