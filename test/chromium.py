"""Drives a real Chromium, for what a scene can't do: kill the browser, or load the built page slowly."""
import json
import os
import select
import shutil
import signal
import subprocess
import sys
import time

from built_server import PASSWORD, PORT

PROGRAM = shutil.which("chromium") or shutil.which("chromium-browser")


def skip_without_chromium():
    if PROGRAM is None:
        with open(os.environ["SKIP_FILE"], "w") as reason:
            reason.write("Chromium isn't installed")
        sys.exit()


class Browser:
    """One tab. All that the browser keeps is in the folder `profile`, which stands for the device."""

    def __init__(self, profile):
        flags = ["--headless", "--remote-debugging-pipe", "--no-first-run", f"--user-data-dir={profile}"]
        if os.environ.get("STET_NO_BROWSER_SANDBOX") or os.geteuid() == 0:
            flags.append("--no-sandbox")
        self.process = subprocess.Popen(
            # It takes commands on descriptor 3, and replies on 4.
            ["sh", "-c", 'exec "$@" 3<&0 4>&1 </dev/null >/dev/null 2>&1', "sh", PROGRAM, *flags],
            stdin=subprocess.PIPE, stdout=subprocess.PIPE, bufsize=0, start_new_session=True,
        )
        self.unread, self.last_id, self.tab = b"", 0, {}
        target = self.send("Target.createTarget", url="about:blank")
        self.tab = self.send("Target.attachToTarget", flatten=True, **target)
        self.send("Network.enable")
        self.send("Page.enable")

    def __enter__(self):
        return self

    def __exit__(self, *_):
        if self.process.returncode is None:
            self.kill()

    def kill(self):
        os.killpg(self.process.pid, signal.SIGKILL)
        self.process.wait()

    def close(self):
        """Quits in the usual way, which saves everything."""
        self.tab = {}
        self.send("Browser.close")
        self.process.wait(60)

    def post(self, method, **params):
        self.last_id += 1
        command = {"id": self.last_id, "method": method, "params": params, **self.tab}
        self.process.stdin.write(json.dumps(command).encode() + b"\0")
        return self.last_id

    def receive(self):
        while b"\0" not in self.unread:
            assert select.select([self.process.stdout], [], [], 60)[0], "Chromium is stuck"
            more = self.process.stdout.read(1 << 16)
            assert more, "Chromium has gone"
            self.unread += more
        message, self.unread = self.unread.split(b"\0", 1)
        return json.loads(message)

    def send(self, method, **params):
        """Returns none if the browser refuses, as it may while one page is replacing another."""
        id = self.post(method, **params)
        while (message := self.receive()).get("id") != id:
            # A question that's left open would stop every reply.
            if message.get("method") == "Page.javascriptDialogOpening":
                self.post("Page.handleJavaScriptDialog", accept=True)
        return message.get("result")

    def run(self, script):
        reply = self.send("Runtime.evaluate", expression=script, returnByValue=True, awaitPromise=True)
        return reply and reply["result"].get("value")

    def wait_for(self, script):
        deadline = time.monotonic() + 30
        while not (value := self.run(script)):
            assert time.monotonic() < deadline, f"{script}\nnever came true, on:\n{self.run('document.body.innerText')}"
            time.sleep(0.02)
        return value

    def wait_until_saved(self):
        """A script is quicker than the disk. Until that has caught up, the page objects to being left."""
        self.wait_for("dispatchEvent(new Event('beforeunload', {cancelable: true}))")

    def set_network(self, offline=False, bytes_per_second=-1, delay_ms=0):
        self.send(
            "Network.emulateNetworkConditions",
            offline=offline, latency=delay_ms, downloadThroughput=bytes_per_second, uploadThroughput=bytes_per_second,
        )

    def visit(self, path="/"):
        self.send("Page.navigate", url=f"http://127.0.0.1:{PORT}{path}")

    def texts(self, selector):
        return self.run(f"[...document.querySelectorAll({selector!r})].map(it => it.textContent.trim())")

    def wait_to_see(self, *labels):
        """Returns the first of these that the page shows."""
        return self.wait_for(f"{list(labels)}.find(label => {finding('label')})")

    def click(self, label):
        self.wait_for(f"(it => it && !it.disabled && (it.click(), true))({finding(repr(label))})")

    def type(self, field, text):
        self.wait_for(f"(it => it && (it.focus(), it.select(), true))(document.querySelector('[name={field}]'))")
        self.send("Input.insertText", text=text)

    def sign_in(self, name):
        self.wait_to_see("Sign in")
        self.type("email", f"{name}@example.com")
        self.type("password", PASSWORD)
        self.click("Sign in")
        self.wait_to_see("Your account")


def finding(label):
    return f"""[...document.querySelectorAll('a, button, h2, p')].find(it =>
        (it.ariaLabel ?? it.textContent.trim()) == {label} && it.checkVisibility({{visibilityProperty: true}}))"""
