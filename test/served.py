"""What the scripts share: running the built server, and calling it as the page does."""
import json
import os
import subprocess
import tarfile
import time
import urllib.request
from contextlib import contextmanager
from decimal import Decimal
from pathlib import Path

PASSWORD = "a-long-test-password"


class Client:
    def __init__(self):
        self.opener = urllib.request.build_opener(
            urllib.request.ProxyHandler({}), urllib.request.HTTPCookieProcessor()
        )

    def call(self, export, **arguments):
        url = os.environ["URL"].rstrip("/")
        headers = {"content-type": "application/json", "origin": url}
        body = json.dumps(arguments, default=float).encode()
        request = urllib.request.Request(f"{url}/_calls/{export}", body, headers)
        with self.opener.open(request, timeout=60) as reply:
            return json.load(reply, parse_float=Decimal)


def signed_in(name):
    client = Client()
    client.call("account/sign_in", email=f"{name}@example.com", password=PASSWORD)
    return client


def eventually(attempt):
    """Waits for the server to start, or to print a mail."""
    for _ in range(300):
        try:
            return attempt()
        except (OSError, IndexError):
            time.sleep(0.1)
    return attempt()


def unpack_book(name):
    """Puts a book that an earlier release saved in data/."""
    Path("data").mkdir(mode=0o700)
    with tarfile.open(Path(__file__).with_name(name)) as archive:
        for file in archive:
            Path("data", file.name).write_bytes(archive.extractfile(file).read())


@contextmanager
def server():
    """Serves the book in data/, logs to server.log, and gives its admin."""
    settings = {"ADMIN_EMAIL": "admin@example.com", "ADMIN_PASSWORD": PASSWORD, "SMTP": "log", "DATA": "data"}
    with open("server.log", "w") as output:
        process = subprocess.Popen([os.environ["PROGRAM"]], env=os.environ | settings, stdout=output, stderr=output)
        try:
            yield eventually(lambda: signed_in("admin"))
        finally:
            process.terminate()
            process.wait()
