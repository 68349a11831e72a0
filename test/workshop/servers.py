"""Starts and stops the built server."""
import os
import subprocess
import time

from .client import PORTS, TOKEN, send


def wait_until_up(copy):
    for _ in range(300):
        try:
            return send("GET", "/routes", copy=copy)
        except OSError:
            time.sleep(0.1)
    raise AssertionError("the server didn't start")


def run(*scenes):
    """Runs each in turn, against two copies of the built server on one database."""
    servers = [
        subprocess.Popen([os.environ["PROGRAM"]], env={**os.environ, "PORT": str(port), "ADMIN_TOKEN": TOKEN})
        for port in PORTS
    ]
    try:
        wait_until_up(0)
        wait_until_up(1)
        for scene in scenes:
            scene()
    finally:
        for server in servers:
            server.terminate()
            server.wait()
