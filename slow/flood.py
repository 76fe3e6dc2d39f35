#!/usr/bin/env python3
"""Checks that a million posts by strangers don't cost a reader their advice or their draft.

Start it in an empty folder, with the program's path in PROGRAM and a free port in PORT.
"""
import os
import sys
from concurrent.futures import ThreadPoolExecutor

sys.dont_write_bytecode = True
sys.path.insert(0, os.path.join(os.path.dirname(os.path.abspath(__file__)), "../test"))
from load import MAX_FOLLOWS, TOPICS, Member, follow, join, start
from load import check_advice, check_draft, check_exclusions

STRANGERS, POSTS_EACH = 5_000, 200


# Advice takes the most memory when names are as long as they can be, and no story is repeated.
def stranger(number):
    member = Member(number)
    member.name = member.name.ljust(64, "x")
    return member


def post_new_links(member):
    with member:
        for page in range(POSTS_EACH):
            body = {"link": f"https://example.com/{member.number}/{page}", "topics": [TOPICS[0]]}
            member.call("POST", "/posts", body, 201)


def main():
    server = start()
    try:
        reader, strangers = Member(0), [stranger(1 + number) for number in range(STRANGERS)]
        with ThreadPoolExecutor(4) as pool:
            list(pool.map(join, [reader] + strangers))
        follow(reader, strangers[:1])
        with ThreadPoolExecutor(32) as pool:
            list(pool.map(post_new_links, strangers))

        check_advice(reader, 1)
        copying, longest_write = check_draft(reader, strangers[-MAX_FOLLOWS:])
        assert longest_write < copying / 2, "copying the suggestion held up another writer"
        check_exclusions(reader, strangers)
    finally:
        server.kill()
        server.wait()


main()
