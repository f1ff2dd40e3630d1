#!/usr/bin/env python3
"""A captain thinks for two minutes, after an outage or before one. The gate doesn't run this.

    stet build && PROGRAM=tmp/main PORT=9000 slow/thinking.py
"""
import pathlib
import sys

sys.path.insert(0, str(pathlib.Path(__file__).resolve().parent.parent / "test"))
from dead_links import outage_drops_nobody, run

run([(outage_drops_nobody, 0, 0, 120), (outage_drops_nobody, 120, 0, 0)])
