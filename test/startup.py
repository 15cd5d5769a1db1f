#!/usr/bin/env python3
"""Checks that the built server exits with the right code when it can't start."""
import subprocess
import sys
from pathlib import Path

sys.dont_write_bytecode = True
from harness import ADDRESS, ask, enter, play, running_server, server_command, server_folder


def log_of_failed_start(folder, command, exit_code):
    run = subprocess.run(command, cwd=folder, capture_output=True, text=True, timeout=60)
    assert run.returncode == exit_code and "listening on" not in run.stdout + run.stderr, run
    return run.stderr


def check_bad_venues_file():
    with server_folder() as folder:
        Path(folder, "venues.txt").write_text("# A comment\n1 not-a-key\n")
        log = log_of_failed_start(folder, server_command(), exit_code=2)
        assert "line 2" in log and "not-a-key" not in log, log


def check_second_servers():
    ann = play(1, 1, 500, b"ANN")
    with server_folder() as folder, running_server(folder):
        enter(ann)
        log_of_failed_start(folder, server_command(port=ADDRESS[1] + 1), exit_code=3)
        log_of_failed_start(folder, server_command() + ["--data", "other"], exit_code=1)
        log = log_of_failed_start(folder, server_command(venues="missing.txt"), exit_code=2)
        assert "missing.txt" in log, log
        assert ask(ann).status == "already entered"


check_bad_venues_file()
check_second_servers()
