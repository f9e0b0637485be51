#!/usr/bin/env python3
"""A browser writes its cookies and its local storage to disk late, and each in its own time. So this
takes any of them back to before a sign-in, as a crash would, whatever had happened on the device.
The teacher still has to have just the sessions that they timed."""
import itertools
import shutil
import time
from concurrent.futures import ThreadPoolExecutor
from pathlib import Path

from chromium import Browser, skip_without_chromium
from ward import answer_first, end_sign_in, expect_to_review, open_as, reviewed, sign_out, time_sessions, ward

# Who was there last, how their sign-in ended, and what the crash loses.
CASES = list(itertools.product(
    ["ann", "bo"],
    ["sign-out", "by itself"],
    [["Cookies"], ["Local Storage"], ["Cookies", "Local Storage"]],
))


def take_back(device, earlier, store):
    now, then = (next(Path(it, "Default").rglob(store)) for it in [device, earlier])
    shutil.move(now, f"{device}/{store} that was lost")
    shutil.move(then, now)


def check(folder, number):
    last, ending, lost = CASES[number]
    device, earlier, ann = f"{folder}/{number}", f"{folder}/{number} earlier", f"ann{number}"
    with Browser(device) as browser:
        open_as(browser, f"{last}{number}")
        if (last, ending) != ("ann", "by itself"):
            time_sessions(browser, "Atlas")  # This has to stay erased.
        if ending == "sign-out":
            sign_out(browser)
        else:
            end_sign_in(f"{last}{number}")
        browser.close()
    shutil.copytree(device, earlier, symlinks=True)

    with Browser(device) as browser:
        open_as(browser, ann)
        browser.wait_to_see("Start Haiku")
        browser.set_network(offline=True)
        time_sessions(browser, "Haiku", "Chess")
        answer_first(browser, 2)
        time.sleep(2)
        browser.close()
    for store in lost:
        take_back(device, earlier, store)

    with Browser(device) as browser:
        open_as(browser, ann)
        expect_to_review(browser, "Chess")
    assert reviewed(ann) == ["Haiku"]


def main():
    skip_without_chromium()
    numbers = range(len(CASES))
    with ward([f"{name}{it}" for it in numbers for name in ["ann", "bo"]]) as folder, ThreadPoolExecutor(4) as pool:
        runs = [pool.submit(check, folder, it) for it in numbers]
        failures = [f"{case}: {run.exception()}" for case, run in zip(CASES, runs) if run.exception()]
    assert not failures, "\n".join(failures)


main()
