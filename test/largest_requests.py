#!/usr/bin/env python3
"""Runs the built server on real sockets, with its largest requests and a kill.

Nothing here waits for an occurrence.
"""
import concurrent.futures
import subprocess

from witness import TIMEOUT, Server

ALL_TIME = ("0000-01-01T00:00:00Z", "9999-12-31T23:59:59Z")


def name(number):
    return f"{number:064}"


def register(number):
    # It's due on 29 February, with the longest zone name and lengths, and a long schedule.
    minutes = ",".join(str(minute) for minute in range(0, 60, 2))
    terms = f"366d 366d America/Argentina/ComodRivadavia {minutes} 3 29 2 *"
    with server.connect() as client:
        assert client.ask(f"REGISTER {name(number)} {terms}").startswith("OK next=")
        assert client.ask(f"RETRIES {name(number)} 10 366d") == "OK"
        assert client.ask(f"SKIP {name(number)} {' '.join(ALL_TIME)}") == "OK"


with Server() as server, concurrent.futures.ThreadPoolExecutor(20) as pool:
    list(pool.map(register, range(1500)))
    starts = [f"START {name(0)} {name(i)}" for i in range(1000)]
    assert list(pool.map(server.ping, starts)) == ["OK"] * 1000
    second = subprocess.run(server.command, cwd=server.folder.name, timeout=TIMEOUT)
    assert second.returncode == 3, "two servers shared the data"

    server.kill()
    server.start()
    with server.connect() as client:
        jobs = client.listing("JOBS") + client.listing(f"JOBS {name(999)}")
        assert [line.split()[0] for line in jobs] == [name(i) for i in range(1500)]
        assert all(f" retries=10/8784h0m0s skip={'/'.join(ALL_TIME)} " in line for line in jobs)
        assert server.ping(f"FINISH {name(0)} {name(1)} {'9' * 375}") == "ERR code"
        assert server.ping(f"FINISH {name(0)} {name(1)} 255") == "OK"
        assert len(client.listing(f"EXTRAS {name(0)} 1000")) == 1000
        assert server.ping(f"START {name(0)} one-more") == "ERR full"
        assert server.ping(f"START {name(0)} {name(7)}") == "OK again"
        assert client.ask("JOBS " + "a" * 2000) == "ERR command"

    server.process.terminate()
    assert server.process.wait(timeout=TIMEOUT) == 0, "the server didn't stop cleanly"
