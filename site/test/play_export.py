#!/usr/bin/env python3
"""Has Chromium export an SVG from the built page, play it, and compare it with the page's frames.

The player in playback.tests is our own reading of SVG's rules. This checks a real browser's.
"""
import sys

sys.dont_write_bytecode = True
from played import harness

harness.run("compare.html")
