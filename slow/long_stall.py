#!/usr/bin/env python3
"""Stalls a sync until after the store's first rewrite of its log, a minute after it starts."""
import sys
from pathlib import Path

sys.dont_write_bytecode = True
sys.path.insert(0, str(Path(__file__).resolve().parent.parent / "test"))
from stall import check_stall

check_stall("fdatasync", seconds=100)
