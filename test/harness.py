"""Starts the built server for a script, and calls it. With no #! line, this isn't run as one."""
import contextlib
import http.cookiejar
import json
import os
import subprocess
import tempfile
import time
import urllib.error
import urllib.request

URL = os.environ["URL"]
EMAIL, PASSWORD = "admin@example.com", "a-long-password"
visitor = urllib.request.build_opener()
admin = urllib.request.build_opener(urllib.request.HTTPCookieProcessor(http.cookiejar.CookieJar()))


@contextlib.contextmanager
def running_server():
    """Runs the server with no data, and signs `admin` in."""
    with tempfile.TemporaryDirectory() as folder:
        settings = {"ADMIN_EMAIL": EMAIL, "ADMIN_PASSWORD": PASSWORD, "DATA": f"{folder}/data"}
        server = subprocess.Popen([os.environ["PROGRAM"]], env={**os.environ, **settings})
        try:
            wait_for_server()
            call(admin, "account/sign_in", email=EMAIL, password=PASSWORD)
            yield
        finally:
            server.terminate()
            server.wait()


def wait_for_server():
    for _ in range(300):
        try:
            return visitor.open(f"{URL}/healthz")
        except OSError:
            time.sleep(0.1)


def post(client, export, content_type, body):
    """Returns the reply's JSON, even if it's a refusal."""
    headers = {"content-type": content_type, "origin": URL}
    request = urllib.request.Request(f"{URL}/_calls/{export}", body.encode(), headers)
    try:
        return json.loads(client.open(request, timeout=60).read() or "null")
    except urllib.error.HTTPError as refusal:
        return json.loads(refusal.read())


def call(client, export, **arguments):
    return post(client, export, "application/json", json.dumps(arguments))


def upload(export, file, **arguments):
    """Calls an export that takes a GEDCOM file, as the admin."""
    part = '--cut\r\ncontent-disposition: form-data; name="{}"{}\r\n\r\n'
    body = part.format("arguments", "") + json.dumps({"file": 1, **arguments}) + "\r\n"
    body += part.format("file", '; filename="a.ged"') + file + "\r\n--cut--\r\n"
    return post(admin, export, "multipart/form-data; boundary=cut", body)


def import_tree(file):
    tree = upload("imports/confirm", file, heading={"title": "The Tuohys"})
    assert isinstance(tree, str), tree
    return tree


@contextlib.contextmanager
def timed(what):
    started = time.time()
    yield
    print(f"{what} in {time.time() - started:.1f} s")
