#!/usr/bin/env python3
"""Gives a page of jobs the most tries allowed, on the real clock, with a kill before the last.

It takes up to two minutes.

    PROGRAM=path/to/witness PORT=7000 slow/retries.py
"""
import concurrent.futures
import pathlib
import sys
import time

sys.path.insert(0, str(pathlib.Path(__file__).resolve().parent.parent / "test"))
from witness import Server

JOBS = [f"{number:064}" for number in range(1000)]
RUNS = [f"{number:064}" for number in range(11)]
DUE = (time.time() + 20) // 60 * 60 + 60


def register(job):
    terms = f"366d 366d UTC {time.gmtime(DUE).tm_min} * * * *"
    with server.connect() as client:
        assert client.ask(f"REGISTER {job} {terms}").startswith("OK next=")
        assert client.ask(f"RETRIES {job} 10 366d") == "OK"


def fail_ten_times(job):
    for run in RUNS[:-1]:
        assert server.ping(f"START {job} {run}") == "OK"
        assert server.ping(f"FINISH {job} {run} 255") == "OK"


def recover(job):
    assert server.ping(f"FINISH {job} {RUNS[-1]} 0") == "OK"
    with server.connect() as client:
        [line] = client.listing(f"HISTORY {job}")
        due, verdict, *_, code, count = line.split()
        assert (verdict, code, count) == ("recovered", "exit=0", "tries=11")
        tries = client.listing(f"TRIES {job} {due}")
        assert [line.split()[0] for line in tries] == [f"run={run}" for run in RUNS]


with Server() as server, concurrent.futures.ThreadPoolExecutor(50) as pool:
    list(pool.map(register, JOBS))
    time.sleep(DUE - time.time())
    list(pool.map(fail_ten_times, JOBS))
    server.kill()
    server.start()
    with server.connect() as client:
        stages = [line.split()[2] for line in client.listing("JOBS")]
    assert stages == ["latest=retrying"] * len(JOBS)
    list(pool.map(recover, JOBS))
    print(f"all had recovered {time.time() - DUE:.1f} s after they were due")
