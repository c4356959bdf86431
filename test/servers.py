# Stand-ins for the two servers of API.md, on loopback, and the helpers that the scripts share.
# `python3 test/servers.py PROGRAM` runs the program against a small sample mailbox.
import gzip
import http.server
import json
import os
import subprocess
import sys
import threading
import time
import urllib.parse

PAGE_SIZE = 500


def page(items, query, describe):
    start = int(query.get("after", 0))
    end = start + PAGE_SIZE
    listed = {"items": [describe(*item) for item in list(items.items())[start:end]]}
    if end < len(items):
        listed["next"] = str(end)
    return 200, listed


class Old:
    def __init__(self):
        self.paths, self.messages, self.state = {}, {}, 0

    def add_folder(self, *path):
        self.state += 1
        folder = f"f{self.state}"
        self.paths[folder], self.messages[folder] = path, {}
        return folder

    def add(self, folder, contents, date="2026-11-05T09:30:00+01:00", read=False):
        self.state += 1
        listed = {"size": len(contents), "date": date, "read": read, "etag": f'"{self.state}"'}
        self.messages[folder][str(self.state)] = contents, listed

    def remove(self, folder, message):
        self.state += 1
        return self.messages[folder].pop(message)[0]

    def contents_of(self, folder):
        return {contents for contents, _ in self.messages[folder].values()}

    def respond(self, route, query, headers, body):
        match route:
            case ["GET", "mailbox"]:
                return 200, {"id": "ann", "state": str(self.state)}
            case ["GET", "folders"]:
                return page(self.paths, query, lambda id, path: {"id": id, "path": path})
            case ["GET", "folders", folder, "messages"]:
                return page(self.messages[folder], query, lambda id, copy: {"id": id, **copy[1]})
            case ["GET", "folders", folder, "messages", id]:
                contents, listed = self.messages[folder][id]
                return 200, contents, listed["etag"]
        return 405, {}


class New:
    def __init__(self):
        self.names, self.filings, self.contents, self.writes = {}, {}, {}, 0

    def file(self, id, filing):
        self.writes += 1
        self.filings[id] = {**filing, "etag": f'"{self.writes}"'}

    def expect_holds(self, expected):
        """`expected` has the set of contents under each label, by its name. Each is stored once."""
        held = {name: set() for name in self.names.values()}
        for id, filing in self.filings.items():
            for label in filing["labels"]:
                held[self.names[label]].add(self.contents[id])
        assert held == expected
        assert len(self.contents) == len(set().union(*expected.values()))

    def respond(self, route, query, headers, body):
        match route:
            case ["GET", "labels"]:
                return page(self.names, query, lambda id, name: {"id": id, "name": name})
            case ["GET", "messages"]:
                return page(self.filings, query, lambda id, filing: {"id": id, **filing})
            case ["PUT", "labels", id]:
                self.names[id] = json.loads(body)["name"]
            case ["DELETE", "labels", id]:
                del self.names[id]
                for message, filing in list(self.filings.items()):
                    if id in filing["labels"]:
                        self.file(message, {**filing, "labels": list(set(filing["labels"]) - {id})})
            case ["PUT", "messages", id] if id in self.filings:
                return 412, {}
            case ["PUT", "messages", id]:
                self.contents[id] = body
                read = query["read"] == "true"
                self.file(id, {"labels": [query["label"]], "date": query["date"], "read": read})
            case [_, "messages", id] if headers["If-Match"] != self.filings[id]["etag"]:
                return 412, {}
            case ["PATCH", "messages", id]:
                self.file(id, json.loads(body))
            case ["DELETE", "messages", id]:
                del self.filings[id], self.contents[id]
        return 200, {}


def serve(service):
    lock = threading.Lock()

    class Handler(http.server.BaseHTTPRequestHandler):
        protocol_version = "HTTP/1.1"
        disable_nagle_algorithm = True

        def do_GET(self):
            url = urllib.parse.urlsplit(self.path)
            route = [self.command, *map(urllib.parse.unquote, url.path.split("/")[1:])]
            query = dict(urllib.parse.parse_qsl(url.query))
            body = self.rfile.read(int(self.headers.get("Content-Length", 0)))
            try:
                with lock:
                    status, reply, *etag = service.respond(route, query, self.headers, body)
            except KeyError:
                status, reply, etag = 404, {}, []
            has_more = isinstance(reply, dict) and "next" in reply
            reply = reply if isinstance(reply, bytes) else json.dumps(reply).encode()
            self.send_response(status)
            if has_more and self.headers["Accept-Encoding"] == "gzip":
                reply = gzip.compress(reply)
                self.send_header("Content-Encoding", "gzip")
            self.send_header("Content-Length", str(len(reply)))
            if etag:
                self.send_header("ETag", etag[0])
            self.end_headers()
            self.wfile.write(reply)

        do_PUT = do_PATCH = do_DELETE = do_GET

        def log_message(self, *_):
            pass

    class Server(http.server.ThreadingHTTPServer):
        request_queue_size = 64

    server = Server(("127.0.0.1", 0), Handler)
    threading.Thread(target=server.serve_forever, daemon=True).start()
    return f"http://127.0.0.1:{server.server_port}"


def settings(old, new):
    urls = {"OLD_URL": serve(old), "NEW_URL": serve(new)}
    return {**os.environ, **urls, "OLD_TOKEN": "placeholder", "NEW_TOKEN": "placeholder"}


def timed_run(title, settings, *options, timeout=None):
    """Runs $PROGRAM, and prints how long it took and what its passes did."""
    began = time.monotonic()
    command = [os.environ["PROGRAM"], *options]
    run = subprocess.run(command, env=settings, capture_output=True, text=True, timeout=timeout)
    print(f"{title}: {time.monotonic() - began:.1f} s", run.stdout.split("\n\n")[0], sep="\n")
    return run


if __name__ == "__main__":
    sample = Old()
    inbox, acme = sample.add_folder("Inbox"), sample.add_folder("Clients", "Acme")
    shouted = sample.add_folder("Clients", "ACME")
    sample.add_folder("100% done")
    for folder in [inbox, acme, acme]:
        sample.add(folder, b"Subject: Invoice\r\n\r\nPlease pay.")
    for folder in [inbox, shouted]:
        sample.add(folder, f"Message-ID: <1@x>\r\n\r\nA letter in {folder}.".encode(), read=True)
    sys.exit(subprocess.run(sys.argv[1:], env=settings(sample, New())).returncode)
