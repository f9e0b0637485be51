#!/usr/bin/env python3
"""Sends a busy year's reviews to the built server, kills it, and checks the ranking after a restart
against one that's worked out here. Half are timed, and each of those is sent again after the restart. The rest
are a colleague's, so the two see different counts."""
import random
import tempfile
from collections import Counter
from concurrent.futures import ThreadPoolExecutor
from fractions import Fraction

from built_server import call, server

ACTIVITY_COUNT, REVIEW_COUNT = 150, 10_000


def add_activity(cookie, number):
    details = {"title": f"Activity {number:03}", "subject": "art", "ages": "teen", "materials": "", "steps": ""}
    return call(cookie, "activities/add", details=details)


def draw_session(rng):
    return {
        "minutes": rng.randint(1, 60),
        "ending": rng.choice(["finished", "interrupted"]),
        "verdict": rng.choice(["worthwhile", "not_worthwhile"]),
    }


def send_timed(cookie, pool, timed):
    author_id = call(cookie, "account/my_id")

    def send(answer):
        timer_id, (id, session) = answer
        return call(cookie, "reviews/add_timed", author_id=author_id, activity_id=id, session=session, timer_id=timer_id)

    assert set(pool.map(send, timed)) == {"saved"}


def expected_ranking(ids, reviews, own_reviews, available):
    """Returns each group's (id, worthwhile, total, own worthwhile) rows. `ids` is in order of title."""
    verdicts = {id: [] for id in ids}
    for id, session in reviews:
        if session["minutes"] <= available:
            verdicts[id].append(session["verdict"] == "worthwhile")
    own = Counter(id for id, it in own_reviews if it["minutes"] <= available and it["verdict"] == "worthwhile")
    rows = [(id, sum(each), len(each), own[id]) for id, each in verdicts.items()]
    tried = [row for row in rows if row[2]]
    tried.sort(key=lambda row: (-Fraction(row[1], row[2]), row[2] - 2 * row[1], -row[3]))
    return {
        "went_well": [row for row in tried if 2 * row[1] >= row[2]],
        "went_badly": [row for row in tried if 2 * row[1] < row[2]],
        "untried": [row for row in rows if not row[2]],
    }


def check_ranking(cookie, ids, reviews, own_reviews, available):
    found = call(cookie, "finder/suggest", available=available)
    for group, expected in expected_ranking(ids, reviews, own_reviews, available).items():
        tallies = [(it["id"], it["record"]["overall"], it["own_worthwhile"]) for it in found[group]]
        rows = [(id, tally["worthwhile"], tally["total"], own) for id, tally, own in tallies]
        assert rows == expected, f"{group} is wrong for {available} minutes"


def main():
    rng = random.Random(1)
    with tempfile.TemporaryDirectory() as data:
        with server(data, "bo@example.com") as colleague, ThreadPoolExecutor(8) as pool:
            ids = [add_activity(colleague, number) for number in range(ACTIVITY_COUNT)]
            reviews = [(rng.choice(ids), draw_session(rng)) for _ in range(REVIEW_COUNT)]
            untimed, timed = reviews[::2], list(enumerate(reviews[1::2]))
            list(pool.map(lambda it: call(colleague, "reviews/add", activity_id=it[0], session=it[1]), untimed))
        with server(data) as cookie, ThreadPoolExecutor(8) as pool:
            send_timed(cookie, pool, timed)
        with server(data) as cookie, ThreadPoolExecutor(8) as pool:
            send_timed(cookie, pool, [(timer_id, (id, draw_session(rng))) for timer_id, (id, _) in timed])
            for teacher, own_reviews in [(colleague, untimed), (cookie, reviews[1::2])]:
                for available in [1, 2, 5, 10, 30, 240]:
                    check_ranking(teacher, ids, reviews, own_reviews, available)
                assert call(teacher, "reviews/mine", query={})["total"] == len(own_reviews)


main()
