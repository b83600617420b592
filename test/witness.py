"""Starts the built server and talks to it, for the scripts here and in slow/.

PROGRAM is the server's path, and PORT is a free port. The test runner sets both.
"""
import os
import socket
import subprocess
import tempfile

PORT = int(os.environ["PORT"])
TIMEOUT = 30  # seconds


class Server:
    """Runs for the length of a `with` block, in a new folder that's removed afterwards."""

    def __init__(self, port=PORT, flags=()):
        self.address = ("127.0.0.1", port)
        where = "%s:%d" % self.address
        program = os.path.abspath(os.environ["PROGRAM"])
        self.command = [program, "--listen", where, "--pings", where, *flags]

    def __enter__(self):
        self.folder = tempfile.TemporaryDirectory()
        self.start()
        return self

    def __exit__(self, *_):
        self.kill()
        self.folder.cleanup()

    def start(self):
        self.process = subprocess.Popen(self.command, cwd=self.folder.name, stdout=subprocess.PIPE)
        if not self.process.stdout.readline().startswith(b"listening"):
            self.kill()
            raise AssertionError("the server didn't start")

    def kill(self):
        self.process.kill()
        self.process.wait()

    def connect(self):
        return Client(self.address)

    def open_sender(self):
        """Returns a socket for datagrams that aren't waited for."""
        sender = socket.socket(socket.AF_INET, socket.SOCK_DGRAM)
        sender.settimeout(TIMEOUT)
        sender.connect(self.address)
        return sender

    def ping(self, text):
        """Sends a datagram, and returns the answer."""
        with self.open_sender() as sender:
            sender.send(text.encode())
            return without_newline(sender.recv(100).decode())


class Client:
    """A connection for commands, which is closed at the end of a `with` block."""

    def __init__(self, address):
        with socket.create_connection(address, timeout=TIMEOUT) as connection:
            self.stream = connection.makefile("rw")

    def __enter__(self):
        return self

    def __exit__(self, *_):
        self.stream.close()

    def ask(self, request):
        """Sends a command, and returns the first line of the reply."""
        self.stream.write(request + "\n")
        self.stream.flush()
        return without_newline(self.stream.readline())

    def listing(self, request):
        """Returns a listing's lines, less the one that counts them."""
        reply = self.ask(request)
        assert reply.startswith("OK "), reply
        _, count, _ = reply.split()
        return [without_newline(self.stream.readline()) for _ in range(int(count))]


def without_newline(line):
    assert line.endswith("\n"), f"the reply was cut short: {line!r}"
    return line[:-1]
