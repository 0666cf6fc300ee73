"""A pretend dispenser and scale on one local port, for trying the command without hardware.

    python3 examples/practice_rig.py PORT

Its second dose is only partly poured and goes unanswered, and its first dose of black overshoots.
It starts with an empty container, and stops by itself after five minutes.
"""
import http.server
import json
import sys
import threading
import time

WOBBLE_SECONDS = 0.3


class Rig(http.server.ThreadingHTTPServer):
    def __init__(self, port, canisters):
        super().__init__(("127.0.0.1", port), Handler)
        self.canisters = dict(canisters)
        self.poured = dict.fromkeys(canisters, 0)
        self.doses = 0
        self.settles_at = 0
        threading.Thread(target=self.serve_forever, daemon=True).start()

    def pour(self, pigment, mg):
        """Pours a dose, and returns whether to answer it."""
        self.doses += 1
        is_answered = self.doses != 2
        if not is_answered:
            mg = mg * 2 // 5
        elif pigment == "black" and self.poured[pigment] == 0:
            mg = mg * 11 // 5

        mg = min(mg, self.canisters[pigment])
        self.canisters[pigment] -= mg
        self.poured[pigment] += mg
        self.settles_at = time.monotonic() + WOBBLE_SECONDS
        return is_answered


class Handler(http.server.BaseHTTPRequestHandler):
    def do_GET(self):
        rig = self.server
        if self.path == "/status":
            self.reply({"busy": False, "min_dose_mg": 10, "remaining_mg": rig.canisters})
        elif self.path == "/reading":
            is_stable = time.monotonic() >= rig.settles_at
            wobble = 0 if is_stable else 37
            self.reply({"mg": sum(rig.poured.values()) + wobble, "stable": is_stable})
        else:
            self.send_error(404)

    def do_POST(self):
        dose = json.loads(self.rfile.read(int(self.headers["Content-Length"])))
        if self.path != "/doses":
            self.send_error(404)
        elif self.server.pour(dose["pigment"], dose["mg"]):
            self.reply({})

    def reply(self, value):
        body = json.dumps(value).encode()
        self.send_response(200)
        self.send_header("Content-Length", str(len(body)))
        self.send_header("Connection", "close")
        self.end_headers()
        self.wfile.write(body)

    def log_message(self, *_):
        pass


if __name__ == "__main__":
    Rig(int(sys.argv[1]), {"white": 200_000, "green": 50_000, "black": 10_000})
    time.sleep(300)
