# A stand-in for a center's server, written from API.md, which keeps its records in memory.
# large_center.py fills it with a city's. Run by itself, it serves the few in README.md's example.
import datetime
import http.server
import json
import os
import shlex
import shutil
import signal
import sys
import tempfile
import urllib.parse

TOKEN, PAGE, EXAMPLE_SECONDS = "placeholder", 500, 30 * 60
tables = {"volunteers": {}, "signups": {}, "hours": {}, "certificates": {}}


def add(table, **fields):
    row = {"id": len(tables[table]) + 1, "version": 1, **fields}
    tables[table][row["id"]] = row
    return row["id"]


def at(hour):
    return (datetime.datetime(2020, 1, 1) + datetime.timedelta(hours=hour)).isoformat() + "Z"


def register(name, **fields):
    blanks = dict.fromkeys(["email", "phone", "address", "birth_date", "emergency_contact"])
    return add("volunteers", name=name, retired=False, registered=at(0), updated=at(0), **{**blanks, **fields})


def book(volunteer, shift, place="Pantry", attended=False):
    times = {"start": at(8 * shift), "end": at(8 * shift + 3)}
    return add("signups", volunteer=volunteer, void=False, shift=shift, place=place, **times, attended=attended)


def work(volunteer, shift, minutes, place="Pantry"):
    book(volunteer, shift, place, attended=True)
    add("hours", volunteer=volunteer, void=False, shift=shift, date=at(8 * shift)[:10], minutes=minutes)


class Center(http.server.BaseHTTPRequestHandler):
    protocol_version = "HTTP/1.1"
    disable_nagle_algorithm = True

    def do_GET(self):
        if not self.has_token():
            return self.reply(401, {})
        url = urllib.parse.urlparse(self.path)
        route = url.path.split("/")[1:]
        if len(route) > 1 and int(route[1]) not in tables["volunteers"]:
            return self.reply(404, {})
        if len(route) == 2:
            return self.reply(200, tables["volunteers"][int(route[1])])
        if len(route) == 1:
            rows = list(tables["volunteers"].values())
        else:
            owner = int(route[1])
            rows = [row for row in tables[route[2]].values() if row["volunteer"] == owner]
        start = int(dict(urllib.parse.parse_qsl(url.query)).get("page", 0))
        end = start + PAGE
        self.reply(200, {"items": rows[start:end], "next": str(end) if end < len(rows) else None})

    def do_PATCH(self):
        changes = json.loads(self.rfile.read(int(self.headers["Content-Length"])))
        if not self.has_token():
            return self.reply(401, {})
        _, table, number = self.path.split("/")
        row = tables[table][int(number)]
        if self.headers["If-Match"] != f'"{row["version"]}"':
            return self.reply(412, {})
        row.update(changes, version=row["version"] + 1)
        self.reply(200, row)

    def has_token(self):
        return self.headers["Authorization"] == f"Bearer {TOKEN}"

    def reply(self, status, value):
        body = json.dumps(value).encode()
        self.send_response(status)
        self.send_header("Content-Length", str(len(body)))
        self.end_headers()
        self.wfile.write(body)

    def log_message(self, *_):
        pass


class Server(http.server.ThreadingHTTPServer):
    request_queue_size = 64


def start_example():
    """Serves in the background for a while, and prints the shell's settings for reaching it."""
    first = register("Ann Lee", email="ann@example.org", phone="555-0101")
    second = register("A. Lee", phone="555 0101", address="12 Elm St")
    register("Bo Park", email="bo@example.org")
    work(first, 1, 120)
    work(first, 4, 60)
    work(second, 4, 90)
    add("certificates", volunteer=second, void=False, course="First aid")

    server = Server(("127.0.0.1", 0), Center)
    folder = tempfile.mkdtemp()
    if child := os.fork():
        print(f"export CENTER_URL=http://127.0.0.1:{server.server_port} CENTER_TOKEN={TOKEN}")
        print(f"export MERGE_ACCOUNTS={shlex.quote(folder)} STAND_IN={child}")
        return

    # The shell reads the settings until nobody has its pipe open.
    os.dup2(os.open(os.devnull, os.O_WRONLY), sys.stdout.fileno())
    for ending in [signal.SIGALRM, signal.SIGHUP, signal.SIGTERM]:
        signal.signal(ending, lambda *_: sys.exit())
    signal.alarm(EXAMPLE_SECONDS)
    try:
        server.serve_forever()
    finally:
        shutil.rmtree(folder)


if __name__ == "__main__":
    start_example()
