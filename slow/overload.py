#!/usr/bin/env python3
"""Has the most jobs allowed all ping at once, on the real clock. It takes up to three minutes.

That's more than the system can buffer, so some pings are lost, but no job may be blamed for it.

    PROGRAM=path/to/witness PORT=7000 slow/overload.py
"""
import collections
import concurrent.futures
import os
import socket
import subprocess
import tempfile
import time

JOB_COUNT = 100_000
CLIENT_COUNT = 50
ADDRESS = ("127.0.0.1", int(os.environ["PORT"]))


def connect():
    return socket.create_connection(ADDRESS, timeout=60).makefile("rw")


def ask(connection, request):
    connection.write(request + "\n")
    connection.flush()
    return connection.readline().split()


def register_share(first, minute):
    with connect() as connection:
        for i in range(first, JOB_COUNT, CLIENT_COUNT):
            assert ask(connection, f"REGISTER j{i} 10s 5s UTC {minute} * * * *")[0] == "OK"


def count_stages():
    stages, after = collections.Counter(), ""
    with connect() as connection:
        while count := int(ask(connection, f"JOBS {after}")[1]):
            for _ in range(count):
                after, _, latest, *_ = connection.readline().split()
                stages[latest.removeprefix("latest=")] += 1
    return stages


def check():
    due = (time.time() + 40) // 60 * 60 + 60
    minute = time.gmtime(due).tm_min
    with concurrent.futures.ThreadPoolExecutor(CLIENT_COUNT) as pool:
        list(pool.map(lambda first: register_share(first, minute), range(CLIENT_COUNT)))
    with connect() as connection:
        assert ask(connection, "REGISTER one-more 1s 1s UTC @daily") == ["ERR", "full"]

    time.sleep(due - time.time())
    with socket.socket(socket.AF_INET, socket.SOCK_DGRAM) as sender:
        for verb in ["START", "FINISH"]:
            for i in range(JOB_COUNT):
                sender.sendto(f"{verb} j{i} run".encode(), ADDRESS)

    time.sleep(due + 50 - time.time())
    stages = count_stages()
    print(dict(stages))
    assert sum(stages.values()) == JOB_COUNT
    assert set(stages) <= {"on_time", "ran", "unobserved"}, "a job was blamed for the overload"
    assert stages["unobserved"] < JOB_COUNT


with tempfile.TemporaryDirectory() as data:
    address = "%s:%d" % ADDRESS
    command = [os.environ["PROGRAM"], "--listen", address, "--pings", address, "--data", data]
    server = subprocess.Popen(command, stdout=subprocess.PIPE)
    try:
        assert server.stdout.readline().startswith(b"listening"), "the server didn't start"
        check()
    finally:
        server.terminate()
        server.wait()
