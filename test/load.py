#!/usr/bin/env python3
"""Fills the built server over real sockets, times its advice and drafts, and kills and restarts it.

Usage: load.py [MEMBERS POSTS_EACH], with the program's path in PROGRAM and a free port in PORT.
"""
import http.client
import json
import os
import random
import subprocess
import sys
import time
from concurrent.futures import ThreadPoolExecutor

MEMBERS, POSTS_EACH = map(int, sys.argv[1:] or (60, 200))
MAX_FOLLOWS = MAX_EXCLUSIONS = 1_000
TOPICS = [f"{i}".rjust(50, "t") for i in range(100)]


def start():
    with open("server.log", "a") as log:
        server = subprocess.Popen([os.environ["PROGRAM"]], stdout=subprocess.PIPE, stderr=log)
    assert server.stdout.readline(), "the server didn't start"
    return server


class Member:
    def __init__(self, number):
        self.number, self.name, self.token, self.connection = number, f"member{number}", None, None

    def __enter__(self):
        # Sign-ups are limited by address, so each 500 members have a loopback address of their own.
        source = (f"127.0.0.{1 + self.number // 500}", 0)
        port = int(os.environ["PORT"])
        self.connection = http.client.HTTPConnection("127.0.0.1", port, 120, source)
        return self

    def __exit__(self, *_):
        self.connection.close()

    def send(self, method, path, body):
        headers = {"content-type": "application/json"}
        if self.token:
            headers["authorization"] = f"Bearer {self.token}"
        self.connection.request(method, path, body and json.dumps(body), headers)

    def call(self, method, path, body=None, status=200):
        self.send(method, path, body)
        response = self.connection.getresponse()
        text = response.read()
        assert response.status == status, (method, path, response.status, text)
        return text and json.loads(text)

    def timed(self, method, path, body=None, status=200):
        began = time.monotonic()
        reply = self.call(method, path, body, status)
        print(f"{method} {path}: {time.monotonic() - began:.3f} s", flush=True)
        return reply


def join(member):
    with member:
        login = {"name": member.name, "password": "a long password"}
        member.token = member.call("POST", "/join", login)["token"]


def follow(member, accounts):
    with member:
        for account in accounts:
            member.call("PUT", f"/follows/{account.name}", {"pinned": False}, 204)


def post(member):
    rng = random.Random(member.number)
    with member:
        for page in rng.sample(range(MEMBERS * POSTS_EACH // 5), POSTS_EACH):
            body = {"link": f"https://example.com/{page}", "topics": [rng.choice(TOPICS)]}
            member.call("POST", "/posts", body, 201)


def names_in(entries):
    return [entry["account"] for entry in entries]


def check_advice(reader, follow_count):
    with reader:
        reader.call("PUT", "/preferences", {"topics": TOPICS, "daily_limit": 10_000}, 204)
        suggestion = reader.timed("GET", "/suggestion")
        totals = suggestion["suggested"]
        assert totals["coverage"] == sum(account["gain"] for account in suggestion["accounts"]) > 0
        assert totals["busiest_day"] <= 10_000 and totals["accounts"] <= MAX_FOLLOWS
        assert len(reader.timed("GET", "/redundancy")["follows"]) == follow_count
        assert len(reader.timed("GET", "/comparison?limit=200")["stories"]) == 200
        return reader.timed("GET", "/timeline?limit=200")


# Returns how long the copy took, and the longest that another member's write took meanwhile.
def copy_suggestion(reader, other):
    with ThreadPoolExecutor(1) as pool, other:
        began, longest = time.monotonic(), 0
        copy = pool.submit(reader.timed, "PUT", "/draft", {"from": "suggestion"}, 204)
        while not copy.done():
            sent = time.monotonic()
            other.call("PUT", "/preferences", {"topics": [], "daily_limit": 1}, 204)
            longest = max(longest, time.monotonic() - sent)
        copy.result()
        print(f"the longest write meanwhile: {longest:.3f} s", flush=True)
        return time.monotonic() - began, longest


def check_draft(reader, accounts):
    with reader:
        waits = copy_suggestion(reader, accounts[0])
        assert reader.timed("GET", "/draft")["draft"] == reader.call("GET", "/suggestion")["suggested"]

        names, follows = sorted(account.name for account in accounts), reader.call("GET", "/follows")
        reader.timed("PUT", "/draft", {"accounts": names}, 204)
        assert names_in(reader.timed("GET", "/draft")["accounts"]) == names
        assert len(reader.timed("GET", "/redundancy?list=draft")["follows"]) == len(names)
        assert reader.timed("GET", "/comparison?list=draft&limit=200")["suggested"] == names

        reader.timed("POST", "/draft/switch")
        assert names_in(reader.call("GET", "/follows")["follows"]) == names
        reader.timed("POST", "/draft/switch")
        assert reader.call("GET", "/follows") == follows
        return waits


# Excludes half of the accounts, or as many as are allowed, starting with those that are suggested.
def check_exclusions(reader, accounts):
    with reader:
        best = names_in(reader.call("GET", "/suggestion")["accounts"])
        ranked = list(dict.fromkeys(best + [account.name for account in accounts]))
        names = ranked[: min(len(ranked) // 2, MAX_EXCLUSIONS)]
        for name in names:
            reader.call("PUT", f"/exclusions/{name}", status=204)
        reader.timed("DELETE", f"/exclusions/{names[0]}", status=204)
        reader.timed("PUT", f"/exclusions/{names[0]}", status=204)
        assert reader.timed("GET", "/exclusions")["accounts"] == sorted(names)

        suggested = sorted(names_in(reader.timed("GET", "/suggestion")["accounts"]))
        assert suggested and set(suggested).isdisjoint(names)
        assert sorted(reader.timed("GET", "/comparison?limit=200")["suggested"]) == suggested
        reader.timed("PUT", "/draft", {"from": "suggestion"}, 204)
        assert names_in(reader.call("GET", "/draft")["accounts"]) == suggested

        reader.call("PUT", "/draft", {"accounts": []}, 204)
        offered = names_in(reader.timed("GET", "/draft")["could_add"])
        assert len(offered) == 10 and set(offered).isdisjoint(names)
        return sorted(names)


def main():
    server = start()
    try:
        everyone = [Member(number) for number in range(MEMBERS)]
        reader, star, *posters = everyone
        followed = [star] + posters[: MAX_FOLLOWS - 1]
        with ThreadPoolExecutor(4) as pool:
            list(pool.map(join, everyone))
        with ThreadPoolExecutor(32) as pool:
            follow(reader, followed)
            list(pool.map(lambda member: follow(member, [star]), posters))
            list(pool.map(post, posters))

        # The largest post, which reaches everyone.
        link = "https://example.com/".ljust(4_000, "a")
        with star:
            star.timed("POST", "/posts", {"link": link, "topics": TOPICS[:10]}, 201)

        timeline = check_advice(reader, len(followed))
        assert timeline["stories"][0]["link"] == link
        check_draft(reader, posters[-MAX_FOLLOWS:])
        excluded = check_exclusions(reader, posters)

        server.kill()
        server.wait()
        server = start()
        assert check_advice(reader, len(followed)) == timeline
        with reader:
            assert reader.call("GET", "/exclusions")["accounts"] == excluded

        server.terminate()
        assert server.wait(30) == 0, "the server didn't stop cleanly"
    finally:
        server.kill()
        server.wait()


if __name__ == "__main__":
    main()
