#!/usr/bin/env python3
"""Stops the built server while a job finishes, on real sockets and the real clock.

One server is stopped until the run's deadline has passed, and has to go by when the finish reached
the machine. Another is only stopped until the system has dropped the finish, and mustn't call the
run abandoned. Most of the time, which is under a minute, goes in waiting for an occurrence to open.
The test runner sets PROGRAM and PORT.
"""
import concurrent.futures
import os
import signal
import socket
import subprocess
import time

LONGEST_RUN = 3  # seconds, since the grace period and the usual length are both 1


def ask(address, request, line_count=1):
    """Returns the words of the reply's last line."""
    with socket.create_connection(address, timeout=30).makefile("rw") as connection:
        connection.write(request + "\n")
        connection.flush()
        return [connection.readline() for _ in range(line_count)][-1].split()


def hold_up_finish(sender):
    sender.send(b"FINISH job a")
    time.sleep(LONGEST_RUN + 1)


def crowd_out_finish(sender):
    # The socket's buffer has at most 2 MiB, and even a short datagram takes hundreds of bytes.
    for _ in range(20_000):
        sender.send(b"not any ping")
    sender.send(b"FINISH job a")


def verdict_after(outage, port):
    address, flag = ("127.0.0.1", port), f"127.0.0.1:{port}"
    command = [os.environ["PROGRAM"], "--listen", flag, "--pings", flag, "--data", f"data{port}"]
    server = subprocess.Popen(command, stdout=subprocess.PIPE)
    try:
        assert server.stdout.readline().startswith(b"listening"), "the server didn't start"

        # The occurrence opens 10 seconds before the minute, and has to be waiting for the start.
        if time.time() % 60 > 56:
            time.sleep(4)
        assert ask(address, "REGISTER job 1s 1s UTC * * * * *")[0] == "OK"
        time.sleep(max(0, 50.1 - time.time() % 60))

        with socket.socket(socket.AF_INET, socket.SOCK_DGRAM) as sender:
            sender.settimeout(30)
            sender.connect(address)
            sender.send(b"START job a")
            assert sender.recv(100) == b"OK\n"
            server.send_signal(signal.SIGSTOP)
            os.waitpid(server.pid, os.WUNTRACED)
            outage(sender)
            server.send_signal(signal.SIGCONT)

        for _ in range(300):
            _, stage, *run = ask(address, "HISTORY job 1", line_count=2)
            if stage != "running":
                break
            time.sleep(0.1)
        return stage, run[:1]
    finally:
        server.kill()
        server.wait()


outages = [hold_up_finish, crowd_out_finish]
first_port = int(os.environ["PORT"])
with concurrent.futures.ThreadPoolExecutor() as pool:
    verdicts = list(pool.map(verdict_after, outages, [first_port, first_port + 1]))
assert verdicts == [("on_time", ["run=a"]), ("unobserved", ["run=a"])], verdicts
