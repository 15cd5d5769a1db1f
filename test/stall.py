#!/usr/bin/env python3
"""Makes one of the built server's calls to the disk hang, which a scene can't do for a write."""
import os
import shutil
import subprocess
import sys
import time
from pathlib import Path

sys.dont_write_bytecode = True
from harness import SAVED, TABLE, ask, connect, fresh_server, play, signed, statuses


def skip(reason):
    Path(os.environ.get("SKIP_FILE", "/dev/stderr")).write_text(f"{reason}\n")
    sys.exit(0)


def check_venue_1_until(end):
    while time.monotonic() < end:
        table, resend = ask(TABLE, tries=1), ask(SAVED, tries=1)
        assert table and resend, "venue 1 got no reply"
        assert table.board_size == 1 and resend.world.board_size == 1
        time.sleep(0.2)


def check_stall(call, seconds):
    if not shutil.which("strace"):
        skip("strace isn't installed")
    with fresh_server(SAVED) as process, connect() as waiting:
        command = ["strace", "-f", "-o", os.devnull, "-p", str(process.pid), "-e", f"trace={call}",
                   "-e", f"inject={call}:delay_enter={seconds}s:when=1"]
        tracer = subprocess.Popen(command, stderr=subprocess.PIPE)
        try:
            if b"attached" not in tracer.stderr.readline():
                skip("strace may not attach to the server")
            end = time.monotonic() + seconds
            waiting.send(signed(play(2, 1)))
            check_venue_1_until(end - 2)  # Its last two requests may take a second each.
            assert next(statuses(waiting, 30)) == "entered" and time.monotonic() >= end
        finally:
            tracer.kill()
            tracer.wait()


if __name__ == "__main__":
    for call in ["pwrite64", "fdatasync"]:
        check_stall(call, seconds=4)
