#!/usr/bin/env python3
"""Kills a real Chromium soon after a sign-in, and checks that the To review list is still there.
The arguments say how many seconds after the last session to kill it."""
import sys
import time
from concurrent.futures import ThreadPoolExecutor

from chromium import Browser, skip_without_chromium
from ward import answer_first, end_sign_in, expect_to_review, open_as, reviewed, sign_out, time_sessions, ward


def after_her_own_sign_out(device, ann, seconds):
    with Browser(device) as browser:
        open_as(browser, ann)
        sign_out(browser)
        browser.close()
    with Browser(device) as browser:
        browser.visit()
        time.sleep(8)
        browser.sign_in(ann)
        browser.wait_to_see("Start Haiku")
        time.sleep(1)
        browser.set_network(offline=True)
        time_sessions(browser, "Haiku", "Chess")
        answer_first(browser, 2)
        time.sleep(seconds)
        browser.kill()
    with Browser(device) as browser:
        open_as(browser, ann)
        expect_to_review(browser, "Chess")
    assert reviewed(ann) == ["Haiku"]


def after_a_colleague(device, ann, bo, seconds):
    with Browser(device) as browser:
        open_as(browser, ann)
        time_sessions(browser, "Chess")
        end_sign_in(ann)
        open_as(browser, bo)
        time_sessions(browser, "Atlas")
        time.sleep(seconds)
        browser.kill()
    with Browser(device) as browser:
        open_as(browser, bo)
        expect_to_review(browser, "Atlas")


def main():
    skip_without_chromium()
    delays = [int(it) for it in sys.argv[1:]] or [5, 30]
    names = [f"{name}{it}" for it in delays for name in ["ann", "amy", "bo"]]
    with ward(names) as folder, ThreadPoolExecutor(8) as pool:
        runs = [pool.submit(after_her_own_sign_out, f"{folder}/own{it}", f"ann{it}", it) for it in delays]
        runs += [pool.submit(after_a_colleague, f"{folder}/shared{it}", f"amy{it}", f"bo{it}", it) for it in delays]
        for run in runs:
            run.result()


main()
