# Starts the built server, and talks to it. The scripts that use this are in Python because they
# have to choose the address that a connection comes from.
import contextlib
import os
import resource
import select
import socket
import subprocess
import sys
import tempfile

PROGRAM = os.environ["PROGRAM"]
PORT = int(os.environ["PORT"])
HOME, STRANGER = "127.0.0.1", "127.0.0.2"
WORDS = ["at", "cat"] + ["a" * size for size in range(1, 26)]


# Ends the script as skipped, unless this machine has these addresses and allows that many files.
def require(addresses, open_files=0):
    try:
        for address in addresses:
            with socket.socket() as probe:
                probe.bind((address, 0))
        if open_files:
            _, most = resource.getrlimit(resource.RLIMIT_NOFILE)
            resource.setrlimit(resource.RLIMIT_NOFILE, (open_files, most))
    except (OSError, ValueError) as error:
        with open(os.environ["SKIP_FILE"], "w") as reason:
            reason.write(f"this needs more loopback addresses or open files: {error}")
        sys.exit()


@contextlib.contextmanager
def serve(*flags, port=PORT):
    with tempfile.NamedTemporaryFile("w") as words:
        print(*WORDS, sep="\n", file=words, flush=True)
        command = [PROGRAM, "--listen", f"{HOME}:{port}", "--words", words.name, *flags]
        with subprocess.Popen(command, stdout=subprocess.PIPE) as server:
            try:
                server.stdout.readline()  # It's listening.
                yield
            finally:
                server.kill()


class Client:
    # `option` is a level, a name and a value for setsockopt.
    def __init__(self, address=HOME, port=PORT, option=None):
        self.socket = socket.socket()
        self.unread = b""
        if option:
            self.socket.setsockopt(*option)
        self.socket.settimeout(30)
        self.socket.bind((address, 0))
        self.socket.connect((HOME, port))

    def close(self):
        self.socket.close()

    def send(self, text):
        self.socket.sendall(text.encode())

    # Returns the lines that arrive, up to and including the first that holds the marker. Raises a
    # ConnectionError if the connection ends first.
    def read_until(self, marker):
        while (at := self.unread.find(marker.encode())) < 0 or b"\n" not in self.unread[at:]:
            more = self.socket.recv(1 << 16)
            if not more:
                raise ConnectionError(f"no {marker!r} after {self.unread[-300:]!r}")
            self.unread += more
        end = self.unread.index(b"\n", at) + 1
        text, self.unread = self.unread[:end], self.unread[end:]
        return text.decode()

    def ask(self, text, marker):
        self.send(text)
        return self.read_until(marker)

    # Returns what has arrived, without waiting. It takes at most `limit` bytes from the socket.
    def read_some(self, limit=1 << 20):
        text, self.unread = self.unread, b""
        if select.select([self.socket], [], [], 0)[0]:
            text += self.socket.recv(limit)
        return text.decode()
