#!/usr/bin/env python3
"""Runs each example in README.md, and checks that it prints just what's shown there."""
import os
import re
import shlex
import subprocess
import textwrap
import unittest
from pathlib import Path

PROJECT = Path(__file__).resolve().parent.parent
PROGRAMS = {"tmp/main": os.environ["PROGRAM"], "cat": "cat"}

# An indented command, and the indented or empty lines after it.
EXAMPLE = re.compile(r"^    \$ (.*)\n((?:(?:    (?!\$ ).*)?\n)*)", re.MULTILINE)


class Readme(unittest.TestCase):
    maxDiff = None

    def test_each_example_prints_what_is_shown(self):
        examples = EXAMPLE.findall((PROJECT / "README.md").read_text())
        self.assertTrue(examples, "README.md has no examples")

        for command, shown in examples:
            with self.subTest(command):
                program, *args = shlex.split(command)
                run = subprocess.run([PROGRAMS[program], *args], cwd=PROJECT, capture_output=True, text=True)
                self.assertEqual((run.returncode, run.stderr), (0, ""))
                self.assertEqual(run.stdout, textwrap.dedent(shown).rstrip("\n") + "\n")


if __name__ == "__main__":
    unittest.main()
