#!/usr/bin/env python3
"""Stops the built server while a job finishes, on real sockets and the real clock.

One server is stopped until the run's deadline has passed, and has to go by when the finish reached
the machine. Another is only stopped until the system has dropped the finish, and mustn't call the
run abandoned. Most of the time, which is under a minute, goes in waiting for an occurrence to open.
"""
import concurrent.futures
import os
import signal
import time

from witness import PORT, Server

LONGEST_RUN = 3  # seconds, since the grace period and the usual length are both 1


def hold_up_finish(sender):
    sender.send(b"FINISH job a")
    time.sleep(LONGEST_RUN + 1)


def crowd_out_finish(sender):
    # The socket's buffer has at most 2 MiB, and even a short datagram takes hundreds of bytes.
    for _ in range(20_000):
        sender.send(b"not any ping")
    sender.send(b"FINISH job a")


def verdict_after(outage, port):
    with Server(port, ["--data", f"data{port}"]) as server:
        # The occurrence opens 10 seconds before the minute, and has to be waiting for the start.
        if time.time() % 60 > 56:
            time.sleep(4)
        with server.connect() as client:
            assert client.ask("REGISTER job 1s 1s UTC * * * * *").startswith("OK next=")
        time.sleep(max(0, 50.1 - time.time() % 60))

        assert server.ping("START job a") == "OK"
        with server.open_sender() as sender:
            server.process.send_signal(signal.SIGSTOP)
            os.waitpid(server.process.pid, os.WUNTRACED)
            outage(sender)
            server.process.send_signal(signal.SIGCONT)

        with server.connect() as client:
            for _ in range(300):
                [line] = client.listing("HISTORY job 1")
                _, stage, *run = line.split()
                if stage != "running":
                    break
                time.sleep(0.1)
        return stage, run[:1]


outages = [hold_up_finish, crowd_out_finish]
with concurrent.futures.ThreadPoolExecutor() as pool:
    verdicts = list(pool.map(verdict_after, outages, [PORT, PORT + 1]))
assert verdicts == [("on_time", ["run=a"]), ("unobserved", ["run=a"])], verdicts
