#!/usr/bin/env python3
"""Takes the record's file from the built program, in ways that depend on a real disk."""
import os
import tempfile

from program import Terminal


def expect_rescue(name, other_program, rescue):
    os.chdir(tempfile.mkdtemp(dir="."))
    terminal = Terminal(os.path.abspath(name))
    terminal.wait_for("Community")
    terminal.type("El Sabino\r\r2020-03-04\r\x152020-03-14\r\r")
    terminal.wait_for("recorded.")
    other_program(name)
    terminal.type("q")
    terminal.wait_for(f"it's in {rescue}")
    assert terminal.exit_code() == 1
    assert "El Sabino" in open(rescue).read() and not os.path.isfile(name)


def replace_with_pipe(name):
    os.remove(name)
    os.mkfifo(name)


expect_rescue("assembly.json", os.remove, "unsaved-assembly-1.json")
expect_rescue("assembly.json", replace_with_pipe, "unsaved-assembly-1.json")
expect_rescue("unsaved-assembly-1.json", os.remove, "unsaved-assembly-2.json")
