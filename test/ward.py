"""A ward's teachers and activities, and the steps that the scripts with a real browser share."""
import tempfile
from contextlib import contextmanager

from built_server import call, server, sign_in


@contextmanager
def ward(names):
    """Starts a server that has these people, and gives a folder for their devices. Its log is there too."""
    with tempfile.TemporaryDirectory(ignore_cleanup_errors=True) as folder:
        for name in names:
            with server(f"{folder}/data", f"{name}@example.com"):
                pass
        with open(f"{folder}/log", "w") as log, server(f"{folder}/data", log=log) as admin:
            for title in ["Haiku", "Chess", "Atlas"]:
                details = {"title": title, "subject": "art", "ages": "teen", "materials": "", "steps": ""}
                call(admin, "activities/add", details=details)
            yield folder


def open_as(browser, name):
    """Opens the app, and signs in if it asks."""
    browser.visit()
    if browser.wait_to_see("Sign in", "Your account") == "Sign in":
        browser.sign_in(name)


def end_sign_in(name):
    admin, id = sign_in("admin@example.com"), call(sign_in(f"{name}@example.com"), "account/my_id")
    for is_disabled in [True, False]:
        call(admin, "people/set_disabled", id=id, is_disabled=is_disabled)


def time_sessions(browser, *titles):
    for count, title in enumerate(titles, 1):
        browser.click(f"Start {title}")
        browser.click("Finish")
        browser.wait_to_see(f"To review: {count}")
    browser.wait_until_saved()


def answer_first(browser, count):
    browser.click(f"To review: {count}")
    browser.click("Worthwhile")
    browser.wait_to_see("Waiting to send")
    browser.click("Close")
    browser.wait_until_saved()


def expect_to_review(browser, title):
    browser.click("To review: 1")
    browser.wait_to_see("Close")
    listed = browser.texts(".sessions h3")
    assert listed == [title], listed
    browser.click("Close")


def sign_out(browser):
    browser.click("Your account")
    browser.click("Sign out")
    if browser.wait_to_see("Sign out and erase", "Sign in") != "Sign in":
        browser.click("Sign out and erase")
        browser.wait_to_see("Sign in")


def reviewed(name):
    return [it["title"] for it in call(sign_in(f"{name}@example.com"), "reviews/mine", query={})["rows"]]
