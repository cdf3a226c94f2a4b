#!/usr/bin/env python3
"""Checks that the example in README.md prints what README.md says."""
import subprocess
from pathlib import Path

from driver import running_server

README = (Path(__file__).resolve().parent.parent / "README.md").read_text(encoding="utf-8")


def block(language):
    return README.split(f"```{language}\n")[1].split("```")[0]


with running_server() as server:
    example = block("sh").replace("7000", str(server.port))
    printed = subprocess.check_output(["sh", "-c", example], text=True, timeout=60)
    assert printed == block("text"), printed
