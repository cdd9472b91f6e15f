#!/usr/bin/env python3
"""Takes the record's file from the built program, in ways that depend on a real disk."""
import os
import pty
import signal
import tempfile
import termios

PROGRAM = os.path.abspath(os.environ["PROGRAM"])
signal.alarm(60)


def wait_for(terminal, text):
    shown = b""
    while text.encode() not in shown:
        shown += os.read(terminal, 65536)


def expect_rescue(name, other_program, rescue):
    os.chdir(tempfile.mkdtemp(dir="."))
    child, terminal = pty.fork()
    if child == 0:
        termios.tcsetwinsize(0, (24, 80))
        os.execv(PROGRAM, [PROGRAM, os.path.abspath(name)])

    wait_for(terminal, "Community")
    os.write(terminal, b"El Sabino\r\r2020-03-04\r\x152020-03-14\r\r")
    wait_for(terminal, "recorded.")
    other_program(name)
    os.write(terminal, b"q")
    wait_for(terminal, f"it's in {rescue}")
    assert os.waitstatus_to_exitcode(os.waitpid(child, 0)[1]) == 1
    assert "El Sabino" in open(rescue).read() and not os.path.isfile(name)


def replace_with_pipe(name):
    os.remove(name)
    os.mkfifo(name)


expect_rescue("assembly.json", os.remove, "unsaved-assembly-1.json")
expect_rescue("assembly.json", replace_with_pipe, "unsaved-assembly-1.json")
expect_rescue("unsaved-assembly-1.json", os.remove, "unsaved-assembly-2.json")
