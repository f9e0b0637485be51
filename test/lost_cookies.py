#!/usr/bin/env python3
"""A teacher whose cookies have gone chooses a new password, and still has her timed sessions. A
scene has the other ways for a sign-in to end."""
import re
import time
from pathlib import Path

from built_server import PASSWORD
from chromium import Browser, skip_without_chromium
from ward import answer_first, expect_to_review, open_as, reviewed, time_sessions, ward


def mailed_link(log):
    for _ in range(300):
        if found := re.search(r'(/reset#.*)"', log.read_text()):
            return found[1]
        time.sleep(0.1)
    raise TimeoutError("no link was mailed")


def main():
    skip_without_chromium()
    with ward(["ann"]) as folder, Browser(f"{folder}/device") as browser:
        open_as(browser, "ann")
        browser.wait_to_see("Start Haiku")
        browser.set_network(offline=True)
        time_sessions(browser, "Haiku", "Chess")
        answer_first(browser, 2)
        browser.click("Start Atlas")
        browser.send("Network.clearBrowserCookies")
        browser.set_network()

        browser.click("Forgot your password?")
        browser.wait_to_see("Send a link")
        browser.type("email", "ann@example.com")
        browser.click("Send a link")
        browser.visit(mailed_link(Path(folder, "log")))
        browser.type("password", PASSWORD)
        browser.click("Set password")
        browser.click("Sign in with it")
        browser.sign_in("ann")

        expect_to_review(browser, "Chess")
        assert browser.texts(".timer .title") == ["Atlas"] and reviewed("ann") == ["Haiku"]


main()
