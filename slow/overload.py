#!/usr/bin/env python3
"""Has the most jobs allowed all ping at once, on the real clock. It takes up to three minutes.

That's more than the system can buffer, so some pings are lost, but no job may be blamed for it.

    PROGRAM=path/to/witness PORT=7000 slow/overload.py
"""
import collections
import concurrent.futures
import pathlib
import sys
import time

sys.path.insert(0, str(pathlib.Path(__file__).resolve().parent.parent / "test"))
from witness import Server

JOB_COUNT = 100_000
CLIENT_COUNT = 50


def register_share(first, minute):
    with server.connect() as client:
        for i in range(first, JOB_COUNT, CLIENT_COUNT):
            assert client.ask(f"REGISTER j{i} 10s 5s UTC {minute} * * * *").startswith("OK next=")


def count_stages():
    stages, after = collections.Counter(), ""
    with server.connect() as client:
        while page := client.listing(f"JOBS {after}"):
            for line in page:
                after, _, latest, *_ = line.split()
                stages[latest.removeprefix("latest=")] += 1
    return stages


with Server() as server:
    due = (time.time() + 40) // 60 * 60 + 60
    minute = time.gmtime(due).tm_min
    with concurrent.futures.ThreadPoolExecutor(CLIENT_COUNT) as pool:
        list(pool.map(lambda first: register_share(first, minute), range(CLIENT_COUNT)))
    with server.connect() as client:
        assert client.ask("REGISTER one-more 1s 1s UTC @daily") == "ERR full"

    time.sleep(due - time.time())
    with server.open_sender() as sender:
        for verb in ["START", "FINISH"]:
            for i in range(JOB_COUNT):
                sender.send(f"{verb} j{i} run".encode())

    time.sleep(due + 50 - time.time())
    stages = count_stages()
    print(dict(stages))
    assert sum(stages.values()) == JOB_COUNT
    assert set(stages) <= {"on_time", "ran", "unobserved"}, "a job was blamed for the overload"
    assert stages["unobserved"] < JOB_COUNT
