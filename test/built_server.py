"""Starts the built server and calls it, for the scripts in this folder."""
import http.client
import json
import os
import subprocess
import time
from contextlib import closing, contextmanager

PORT = int(os.environ["PORT"])
PASSWORD = "a-long-enough-password"


class Refused(Exception):
    """Its arguments are the path, the status and the reply."""


def request(method, path, body=None, cookie=""):
    headers = {"content-type": "application/json", "origin": f"http://127.0.0.1:{PORT}", "cookie": cookie}
    with closing(http.client.HTTPConnection("127.0.0.1", PORT, timeout=60)) as connection:
        connection.request(method, path, body, headers)
        reply = connection.getresponse()
        text = reply.read()
    if reply.status >= 300:
        raise Refused(path, reply.status, text)
    return reply, text


def call(cookie, name, /, **arguments):
    return json.loads(request("POST", f"/_calls/{name}", json.dumps(arguments), cookie)[1])


def refusal(cookie, name, /, **arguments):
    """Returns why the call was refused, or none if it wasn't."""
    try:
        call(cookie, name, **arguments)
    except Refused as refused:
        reply = json.loads(refused.args[2])
        return reply.get("message") or reply["error"]


def sign_in(email):
    reply, _ = request("POST", "/_calls/account/sign_in", json.dumps({"email": email, "password": PASSWORD}))
    return "; ".join(it.split(";")[0] for it in reply.headers.get_all("set-cookie"))


def wait_until_serving():
    for _ in range(600):
        try:
            return request("GET", "/healthz")
        except OSError:
            time.sleep(0.1)
    raise TimeoutError("the server didn't start")


@contextmanager
def server(data, admin="admin@example.com", log=subprocess.DEVNULL):
    settings = {"DATA": data, "ADMIN_EMAIL": admin, "ADMIN_PASSWORD": PASSWORD, "SMTP": "log"}
    process = subprocess.Popen([os.environ["PROGRAM"]], env=os.environ | settings, stderr=log)
    try:
        wait_until_serving()
        yield sign_in(admin)
    finally:
        process.kill()
        process.wait()
