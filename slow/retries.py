#!/usr/bin/env python3
"""Gives a page of jobs the most tries allowed, on the real clock, with a kill before the last.

It takes up to two minutes.

    PROGRAM=path/to/witness PORT=7000 slow/retries.py
"""
import concurrent.futures
import os
import socket
import subprocess
import tempfile
import time

JOBS = [f"{number:064}" for number in range(1000)]
RUNS = [f"{number:064}" for number in range(11)]
ADDRESS = ("127.0.0.1", int(os.environ["PORT"]))
DUE = (time.time() + 20) // 60 * 60 + 60


def start(data):
    address = "%s:%d" % ADDRESS
    command = [os.environ["PROGRAM"], "--listen", address, "--pings", address, "--data", data]
    server = subprocess.Popen(command, stdout=subprocess.PIPE)
    assert server.stdout.readline().startswith(b"listening"), "the server didn't start"
    return server


def ask(request):
    """Returns the words of each line of a listing, and no lines for any other OK."""
    with socket.create_connection(ADDRESS, timeout=60).makefile("rw") as connection:
        connection.write(request + "\n")
        connection.flush()
        status, *rest = connection.readline().split()
        assert status == "OK"
        count = int(rest[0]) if len(rest) == 2 else 0
        return [connection.readline().split() for _ in range(count)]


def ping(text):
    with socket.socket(socket.AF_INET, socket.SOCK_DGRAM) as sender:
        sender.settimeout(30)
        sender.sendto(text.encode(), ADDRESS)
        assert sender.recv(100) == b"OK\n"


def register(job):
    ask(f"REGISTER {job} 366d 366d UTC {time.gmtime(DUE).tm_min} * * * *")
    ask(f"RETRIES {job} 10 366d")


def fail_ten_times(job):
    for run in RUNS[:-1]:
        ping(f"START {job} {run}")
        ping(f"FINISH {job} {run} 255")


def recover(job):
    ping(f"FINISH {job} {RUNS[-1]} 0")
    [(due, verdict, *_, code, count)] = ask(f"HISTORY {job}")
    assert (verdict, code, count) == ("recovered", "exit=0", "tries=11")
    assert [line[0] for line in ask(f"TRIES {job} {due}")] == [f"run={run}" for run in RUNS]


with tempfile.TemporaryDirectory() as data, concurrent.futures.ThreadPoolExecutor(50) as pool:
    server = start(data)
    try:
        list(pool.map(register, JOBS))
        time.sleep(DUE - time.time())
        list(pool.map(fail_ten_times, JOBS))
        server.kill()
        server.wait()
        server = start(data)
        assert [line[2] for line in ask("JOBS")] == ["latest=retrying"] * len(JOBS)
        list(pool.map(recover, JOBS))
        print(f"all had recovered {time.time() - DUE:.1f} s after they were due")
    finally:
        server.terminate()
        server.wait()
