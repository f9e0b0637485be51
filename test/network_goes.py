#!/usr/bin/env python3
"""Loads the built page slowly, with nothing cached, and takes the network away as soon as the timer
can be used. Whichever screen came first, all that needs no network has to work, up to signing out."""
from concurrent.futures import ThreadPoolExecutor

from built_server import call, sign_in
from chromium import Browser, skip_without_chromium
from ward import answer_first, open_as, ward


def check(device, path, has_start_button):
    with Browser(device) as browser:
        open_as(browser, "admin")
        if not has_start_button:
            browser.click("Start Haiku")
            browser.wait_to_see("Finish")
        browser.visit("/healthz")
        browser.send("Network.clearBrowserCache")
        browser.set_network(bytes_per_second=50_000, delay_ms=400)
        browser.visit(path)
        browser.wait_to_see("Start Haiku", "Finish")
        browser.set_network(offline=True)

        if has_start_button:
            browser.click("Start Haiku")
        for label in ["Steps", "Finish", "Find"]:
            browser.click(label)
        browser.wait_to_see("5 minutes")
        answer_first(browser, 1)
        browser.click("Your account")
        browser.click("Sign out")
        browser.wait_to_see("1 timed session would be lost. Sign out anyway?")
        browser.click("Sign out and erase")
        browser.wait_for("!document.querySelector('.account-link')")

        browser.set_network()
        browser.visit()
        assert browser.wait_to_see("Sign in", "Your account") == "Sign in"


def main():
    skip_without_chromium()
    with ward([]) as folder, ThreadPoolExecutor(3) as pool:
        activities = call(sign_in("admin@example.com"), "activities/all")
        haiku_id = next(it["id"] for it in activities if it["details"]["title"] == "Haiku")
        screens = [("/", True), (f"/activities/{haiku_id}", True)]
        screens += [(path, False) for path in ["/activities", "/reviews", "/people", "/account"]]
        runs = {it[0]: pool.submit(check, f"{folder}/{number}", *it) for number, it in enumerate(screens)}
        failures = [f"from {path}: {run.exception()}" for path, run in runs.items() if run.exception()]
    assert not failures, "\n".join(failures)


main()
