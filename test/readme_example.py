#!/usr/bin/env python3
"""Checks that README.md's example prints what it says that it does."""
import re
import subprocess
import sys
from pathlib import Path

from harness import ADDRESS, Server

readme = (Path(__file__).resolve().parent.parent / "README.md").read_text()
blocks = dict(re.findall(r"^```(\w+)\n(.*?)^```", readme, re.MULTILINE | re.DOTALL))
_, flags = blocks["sh"].split('--data "$(mktemp -d)"')
example = blocks["python"].replace("7000", str(ADDRESS[1]))

with Server(flags):
    printed = subprocess.check_output([sys.executable, "-c", example], text=True, timeout=60)
assert printed == blocks["text"], printed
