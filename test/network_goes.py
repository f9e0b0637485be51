#!/usr/bin/env python3
"""Loads the built page slowly, with nothing cached, and takes the network away as soon as a timer
can be started. The teacher still has to be able to sign out."""
from chromium import Browser, skip_without_chromium
from ward import open_as, time_sessions, ward


def check(device, path):
    with Browser(device) as browser:
        open_as(browser, "admin")
        browser.visit("/healthz")
        browser.send("Network.clearBrowserCache")
        browser.set_network(bytes_per_second=50_000, delay_ms=400)
        browser.visit(path)
        browser.wait_to_see("Start Haiku")
        browser.set_network(offline=True)

        time_sessions(browser, "Haiku")
        browser.click("Your account")
        browser.click("Sign out")
        browser.wait_to_see("1 timed session would be lost. Sign out anyway?")
        browser.click("Sign out and erase")
        browser.wait_for("!document.querySelector('.account-link')")

        browser.set_network()
        browser.visit()
        assert browser.wait_to_see("Sign in", "Your account") == "Sign in"


def main():
    skip_without_chromium()
    with ward([]) as folder:
        check(f"{folder}/device", "/")


main()
