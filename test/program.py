"""Runs the built program for the scripts beside this file."""
import os
import pty
import signal
import subprocess
import termios

PROGRAM = os.path.abspath(os.environ["PROGRAM"])
SECONDS_PER_RUN = 60


def printed_minutes(path):
    return subprocess.check_output([PROGRAM, path, "--minutes"], timeout=SECONDS_PER_RUN).decode()


class Terminal:
    """The program, with a record open on an 80 by 24 terminal of its own."""

    def __init__(self, path):
        self.child, self.device = pty.fork()
        if self.child == 0:
            termios.tcsetwinsize(0, (24, 80))
            os.execv(PROGRAM, [PROGRAM, path])
        signal.alarm(SECONDS_PER_RUN)

    def wait_for(self, text):
        shown = b""
        while text.encode() not in shown:
            shown += os.read(self.device, 65536)

    def type(self, keys):
        os.write(self.device, keys.encode())

    def exit_code(self):
        status = os.waitpid(self.child, 0)[1]
        signal.alarm(0)
        return os.waitstatus_to_exitcode(status)
