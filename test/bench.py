"""Runs the built command, $PROGRAM, on a terminal, against exact devices that a test can meddle with."""
import concurrent.futures
import contextlib
import fcntl
import http.server
import json
import os
import pathlib
import pty
import signal
import subprocess
import tempfile
import termios
import threading
import time

CTRL_C, CTRL_Q, CTRL_S = b"\x03", b"\x11", b"\x13"
RECORD = ("--record", "batch.rec")
WHITE = ("white", 800, 10)  # a pigment, its milligrams and its tolerance


class Handler(http.server.BaseHTTPRequestHandler):
    protocol_version = "HTTP/1.1"

    def handle(self):
        with contextlib.suppress(ConnectionError):  # A run may end with a connection open.
            super().handle()

    def do_GET(self):
        bench = self.server
        if self.path == "/status":
            self.reply({"busy": False, "min_dose_mg": 10, "remaining_mg": bench.canisters})
        else:
            bench.readings += 1
            self.reply({"mg": bench.weight_mg, "stable": True})

    def do_POST(self):
        bench = self.server
        dose = json.loads(self.rfile.read(int(self.headers["Content-Length"])))
        bench.doses.append(dose["mg"])
        bench.canisters[dose["pigment"]] -= dose["mg"]
        bench.weight_mg += dose["mg"]
        bench.readings = 0
        self.reply({})

    def reply(self, value):
        self.server.before_reply(self.path)
        body = json.dumps(value).encode()
        self.wfile.write(b"HTTP/1.1 200 OK\r\nContent-Length: %d\r\n\r\n%s" % (len(body), body))
        if self.server.closes_after is not None:
            time.sleep(self.server.closes_after)
            self.close_connection = True

    def log_message(self, *_):
        pass


class Bench(http.server.ThreadingHTTPServer):
    def __init__(self):
        super().__init__(("127.0.0.1", 0), Handler)
        self.canisters = {"white": 10_000, "red": 10_000}
        self.weight_mg = 0
        self.doses = []
        self.readings = 0  # since the last dose
        self.before_reply = lambda _path: None
        self.closes_after = None  # seconds from a reply to the end of its connection
        self.on_signal = signal.SIG_DFL  # what the run inherits, whatever this script did
        self.devices = self  # the server that the run is pointed at
        self.pipes_table = False  # standard output goes to `table`, and not to the terminal
        self.folder = pathlib.Path(tempfile.mkdtemp(dir="."))
        self.write_recipe(10_000, [WHITE])
        threading.Thread(target=self.serve_forever, daemon=True).start()

    def __exit__(self, *_):
        self.process.kill()

    def write_recipe(self, container_mg, parts):
        ingredients = [dict(zip(("pigment", "mg", "tolerance_mg"), part)) for part in parts]
        recipe = {"name": "Grey 1", "container_mg": container_mg, "ingredients": ingredients}
        (self.folder / "r.json").write_text(json.dumps(recipe))

    def start(self, *options):
        url = f"http://127.0.0.1:{self.devices.server_port}"
        self.keyboard, terminal = pty.openpty()

        def take_terminal():
            fcntl.ioctl(0, termios.TIOCSCTTY, 0)
            for stop in signal.SIGINT, signal.SIGTERM, signal.SIGHUP:
                signal.signal(stop, self.on_signal)

        self.process = subprocess.Popen(
            [os.environ["PROGRAM"], "r.json", "--grace", "200ms", *options],
            cwd=self.folder,
            env={**os.environ, "DISPENSER_URL": url, "SCALE_URL": url},
            stdin=terminal,
            stdout=subprocess.PIPE if self.pipes_table else terminal,
            stderr=terminal,
            text=True,
            start_new_session=True,
            preexec_fn=take_terminal,
        )
        os.close(terminal)

    def start_until(self, is_due, action, *options):
        """Starts a run, and returns once the action has come ahead of the first reply that's due."""
        has_acted = threading.Event()

        def before_reply(path):
            if not has_acted.is_set() and is_due(path):
                action()
                time.sleep(0.2)
                has_acted.set()

        self.before_reply = before_reply
        self.start(*options)
        assert has_acted.wait(30)

    def press(self, key):
        os.write(self.keyboard, key)

    def suspend(self):
        self.process.send_signal(signal.SIGSTOP)  # Ctrl-Z does nothing without a shell.

    def go_on(self):
        self.process.send_signal(signal.SIGCONT)

    def outcome(self):
        """Returns the exit code, and what the terminal shows, with single spaces."""
        self.table, _ = self.process.communicate(timeout=60)
        shown = b""
        with contextlib.suppress(OSError):
            while piece := os.read(self.keyboard, 4096):
                shown += piece
        return self.process.returncode, " ".join(shown.decode().split())

    def run(self, *options):
        self.start(*options)
        return self.outcome()

    def expect_usual_batch(self):
        exit_code, shown = self.outcome()
        assert exit_code == 0 and self.doses == [400, 200, 100, 50, 25, 12, 10], (self.doses, shown)
        assert "Grey 1: mixed" in shown and "white 800 800 797 -3" in shown, shown


def run_side_by_side(cases):
    """Each case is a function, and what it takes after a bench of its own."""

    def run(case, *arguments):
        with Bench() as bench:
            case(bench, *arguments)

    with concurrent.futures.ThreadPoolExecutor(len(cases)) as pool:
        results = [(case, pool.submit(run, *case)) for case in cases]
    failures = [f"{case}: {result.exception()!r}" for case, result in results if result.exception()]
    assert not failures, "\n".join(failures)
