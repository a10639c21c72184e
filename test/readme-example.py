#!/usr/bin/env python3
"""Runs the example in README.md on an empty database. It has to print what its comments show."""
import pathlib
import re
import subprocess

from servers import ADMIN, PORTS, server

readme = (pathlib.Path(__file__).resolve().parent.parent / "README.md").read_text(encoding="utf-8")
[example] = re.findall(r"```sh\n(.*?)```", readme, re.DOTALL)
expected = re.findall(r'  # (".*)', example)
assert '"due_cents":0' in expected

script = example.replace(":8080", f":{PORTS[0]}").replace("a-secret-for-trying-it", ADMIN)
with server(0):
    printed = subprocess.run(["sh", "-c", script], stdout=subprocess.PIPE, text=True, check=True).stdout
assert printed.splitlines() == expected, printed
