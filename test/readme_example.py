#!/usr/bin/env python3
"""Runs the example in README.md on the built server, and expects the output that README.md shows."""
import os
import re
import subprocess
from pathlib import Path

readme = (Path(__file__).resolve().parent.parent / "README.md").read_text()
start, example, shown = re.findall(r"^```\w+\n(.*?)^```", readme, re.M | re.S)[:3]
token = re.fullmatch(r"ADMIN_TOKEN=(\S+) stet run\n", start)[1]

server = subprocess.Popen(
    [os.environ["PROGRAM"]], env={**os.environ, "ADMIN_TOKEN": token}, stdout=subprocess.PIPE, text=True
)
try:
    assert server.stdout.readline().startswith("ready")
    on_this_port = example.replace("http://127.0.0.1:8080", os.environ["URL"])
    printed = subprocess.run(["sh", "-c", on_this_port], stdout=subprocess.PIPE, text=True, check=True).stdout
    assert printed == shown, printed
finally:
    server.terminate()
    server.wait()
