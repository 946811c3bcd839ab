"""The scripts' server and client. PROGRAM is the built server, and PORT a free port."""
import os
import socket
import subprocess
import tempfile

MONTHS = [31, 28, 31, 30, 31, 30, 31, 31, 30, 31, 30, 31]


def token(writer):
    return f"{writer}-0123456789abcdef"


class Server:
    """Runs until the end of its `with`, which kills it. Its data is new, unless a folder is named."""

    def __init__(self, data=None):
        writers = ",".join(f"{name}:{token(name)}" for name in ["ann", "bo"])
        self.process = subprocess.Popen(
            [os.environ["PROGRAM"], "--listen", f"127.0.0.1:{os.environ['PORT']}"],
            env={**os.environ, "WRITERS": writers, "DATA": data or tempfile.mkdtemp(dir=".")},
            stdout=subprocess.PIPE,
        )
        assert self.process.stdout.readline().startswith(b"listening on")

    def __enter__(self):
        return self

    def __exit__(self, *_):
        self.process.kill()
        self.process.wait()

    def shut_down(self):
        """Asks it to stop, and returns its exit code."""
        self.process.terminate()
        return self.process.wait(20)


class Client:
    def __init__(self, writer):
        self.socket = socket.create_connection(("127.0.0.1", int(os.environ["PORT"])), 600)
        self.lines = self.socket.makefile("r")
        self.ok(f"LOGIN {token(writer)}")

    def page(self, request):
        """Returns the words of the reply's first line, and its rows. A cursor is left open."""
        self.socket.sendall(f"{request}\n".encode())
        head = self.lines.readline().split()
        count = int(head[1]) if head[0] in ("ROWS", "CONFLICT") else 0
        return head, [self.lines.readline().split() for _ in range(count)]

    def ask(self, request):
        """The same, with the rows of all its pages."""
        head, rows = self.page(request)
        if head[0] == "ROWS" and head[2] == "MORE":
            rows += self.ask(f"FETCH {head[3]} 1000")[1]
        return head, rows

    def ok(self, request):
        head, rows = self.ask(request)
        assert head[0] in ("OK", "ROWS"), (request[:60], head)
        return rows if head[0] == "ROWS" else head[1:]

    def publish(self, name, sentences):
        self.ok(f"OPEN {name}")
        self.ok("STATE " + "; ".join(sentences))
        self.ok("SUBMIT")


def day_of(date):
    year, month, day = map(int, date.rsplit("-", 2))
    return year * 365 + sum(MONTHS[: month - 1]) + day - 1
