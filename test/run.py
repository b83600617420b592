#!/usr/bin/env python3
"""Runs the built server on real sockets, with its largest requests and a kill.

The test runner sets PROGRAM and PORT. Nothing here waits for an occurrence.
"""
import os
import socket
import subprocess
import threading

ADDRESS = ("127.0.0.1", int(os.environ["PORT"]))
COMMAND = [os.environ["PROGRAM"], "--listen", "%s:%d" % ADDRESS, "--pings", "%s:%d" % ADDRESS]
ALL_TIME = ("0000-01-01T00:00:00Z", "9999-12-31T23:59:59Z")


def start():
    server = subprocess.Popen(COMMAND, stdout=subprocess.PIPE)
    assert server.stdout.readline().startswith(b"listening"), "the server didn't start"
    return server


def connect():
    return socket.create_connection(ADDRESS, timeout=30).makefile("rw")


def ask(connection, request):
    connection.write(request + "\n")
    connection.flush()
    return connection.readline().rstrip("\n")


def listing(request):
    with connect() as connection:
        status, count, _ = ask(connection, request).split()
        assert status == "OK"
        return [connection.readline().rstrip("\n") for _ in range(int(count))]


def ping(text):
    with socket.socket(socket.AF_INET, socket.SOCK_DGRAM) as sender:
        sender.settimeout(30)
        sender.sendto(text.encode(), ADDRESS)
        return sender.recv(100).decode().rstrip("\n")


def in_parallel(count, work):
    """Returns work(i) for each i below count, as 20 clients would do it."""
    results = [None] * count

    def client(first):
        for i in range(first, count, 20):
            results[i] = work(i)

    threads = [threading.Thread(target=client, args=(first,)) for first in range(20)]
    for thread in threads:
        thread.start()
    for thread in threads:
        thread.join()
    return results


def name(number):
    return f"{number:064}"


def register(number):
    # It's due on 29 February, with the longest zone name and lengths, and a long schedule.
    minutes = ",".join(str(minute) for minute in range(0, 60, 2))
    terms = f"366d 366d America/Argentina/ComodRivadavia {minutes} 3 29 2 *"
    with connect() as connection:
        reply = ask(connection, f"REGISTER {name(number)} {terms}")
        assert ask(connection, f"RETRIES {name(number)} 10 366d") == "OK"
        assert ask(connection, f"SKIP {name(number)} {' '.join(ALL_TIME)}") == "OK"
        return reply


server = start()
try:
    assert all(reply.startswith("OK next=") for reply in in_parallel(1500, register))
    assert in_parallel(1000, lambda i: ping(f"START {name(0)} {name(i)}")) == ["OK"] * 1000
    assert subprocess.run(COMMAND, timeout=30).returncode == 3, "two servers shared the data"

    server.kill()
    server.wait()
    server = start()
    jobs = listing("JOBS") + listing(f"JOBS {name(999)}")
    assert [line.split()[0] for line in jobs] == [name(i) for i in range(1500)]
    assert all(f" retries=10/8784h0m0s skip={'/'.join(ALL_TIME)} " in line for line in jobs)
    assert ping(f"FINISH {name(0)} {name(1)} {'9' * 375}") == "ERR code"
    assert ping(f"FINISH {name(0)} {name(1)} 255") == "OK"
    assert len(listing(f"EXTRAS {name(0)} 1000")) == 1000
    assert ping(f"START {name(0)} one-more") == "ERR full"
    assert ping(f"START {name(0)} {name(7)}") == "OK again"
    with connect() as connection:
        assert ask(connection, "JOBS " + "a" * 2000) == "ERR command"

    server.terminate()
    assert server.wait(timeout=30) == 0, "the server didn't stop cleanly"
finally:
    server.kill()
