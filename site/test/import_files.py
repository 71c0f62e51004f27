#!/usr/bin/env python3
"""Has the built page import SVG files, and compares each icon with how Chromium draws the file.

The importer's own tests share its reading of SVG's rules. This checks that against a real browser's.
"""
import sys

sys.dont_write_bytecode = True
from played import harness

harness.run("imports.html")
