#!/usr/bin/env python3
"""Checks that a million posts by strangers, or one who keeps asking, cost a reader no advice or draft.

Start it in an empty folder, with the program's path in PROGRAM and a free port in PORT.
"""
import os
import sys
import threading
import time
from concurrent.futures import ThreadPoolExecutor

sys.dont_write_bytecode = True
sys.path.insert(0, os.path.join(os.path.dirname(os.path.abspath(__file__)), "../test"))
from load import MAX_FOLLOWS, TOPICS, Member, follow, join, start
from load import check_advice, check_draft, check_exclusions

STRANGERS, POSTS_EACH = 5_000, 200
COPY = ("PUT", "/draft", {"from": "suggestion"})
SUGGEST = ("GET", "/suggestion", None)


# Advice takes the most memory when names are as long as they can be, and no story is repeated.
def stranger(number):
    member = Member(number)
    member.name = member.name.ljust(64, "x")
    return member


def post_new_links(member):
    with member:
        for page in range(POSTS_EACH):
            body = {"link": f"https://example.com/{member.number}/{page}", "topics": [TOPICS[0]]}
            member.call("POST", "/posts", body, 201)


# Each has a connection of its own, so they're spread over the server's cores.
def another_client(member):
    client = Member(member.number)
    client.token = member.token
    return client


def status_of(client, request):
    client.send(*request)
    response = client.connection.getresponse()
    response.read()
    return response.status


def ask(member, request):
    with another_client(member) as client:
        return status_of(client, request)


def ask_and_hang_up(member, request):
    with another_client(member) as client:
        client.send(*request)
        time.sleep(0.5)


def check_four_at_once(reader, member):
    four = [SUGGEST, SUGGEST, COPY, COPY]
    with ThreadPoolExecutor(4) as pool:
        for _ in range(2):
            statuses = pool.map(lambda request: ask(member, request), four)
            time.sleep(0.5)
            for request in [("GET", "/redundancy", None), COPY] * 10:
                assert ask(member, request) == 429
            assert ask(member, ("GET", "/timeline", None)) == 200
            assert ask(reader, SUGGEST) == 200
            assert list(statuses) == [200, 200, 204, 204]

            list(pool.map(lambda _: ask_and_hang_up(member, SUGGEST), range(4)))
            time.sleep(1)


def check_crowding(reader, member, request):
    is_done = threading.Event()

    def keep_asking():
        with another_client(member) as client:
            while not is_done.is_set():
                assert status_of(client, request) in (200, 204, 429)

    with ThreadPoolExecutor(60) as pool, reader:
        askers = [pool.submit(keep_asking) for _ in range(60)]
        try:
            time.sleep(1)
            for _ in range(5):
                reader.timed(*SUGGEST)
                reader.timed(*COPY, 204)
        finally:
            is_done.set()
        for asker in askers:
            asker.result()


def main():
    server = start()
    try:
        reader, strangers = Member(0), [stranger(1 + number) for number in range(STRANGERS)]
        with ThreadPoolExecutor(4) as pool:
            list(pool.map(join, [reader] + strangers))
        follow(reader, strangers[:1])
        with ThreadPoolExecutor(32) as pool:
            list(pool.map(post_new_links, strangers))

        check_advice(reader, 1)
        copying, longest_write = check_draft(reader, strangers[-MAX_FOLLOWS:])
        assert longest_write < copying / 2, "copying the suggestion held up another writer"
        check_exclusions(reader, strangers)
        check_four_at_once(reader, strangers[0])
        for request in [COPY, SUGGEST]:
            check_crowding(reader, strangers[0], request)
    finally:
        server.kill()
        server.wait()


main()
