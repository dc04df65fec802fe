#!/usr/bin/env python3
"""Starts the built server on data that earlier releases saved. Ann, Bo and Cy are Person 0, 1 and 2,
and what they're first expected to see here is what that release showed them."""
import tarfile
from pathlib import Path

from built_server import call, server, sign_in


def shown_to(cookie, conversation):
    """The unread count, and then each message's words, its quotation and whom it waits for."""
    page = call(cookie, "history/page", id=conversation, start=None)
    shown = [page["unread_count"]]
    for line in page["lines"]:
        if "message" in line["content"]:
            message = line["content"]["message"]
            quote = message.get("quote")
            quoted = quote["shown"]["text"] if isinstance(quote, dict) else quote
            waiting = [int(person["name"][-1]) for person in message["receipt"]["waiting_for"]]
            shown.append((message["text"], quoted, waiting))
    return shown


def server_on(name):
    with tarfile.open(Path(__file__).parent / f"saved/{name}.tar.xz") as saved:
        saved.extractall(name)
    return server(DATA=f"{name}/data")


# Ann wrote "We leave at 6" to Bo, who read it. She added Cy, Bo quoted her and wrote "Fine", and
# she wrote "PIN 4821".
with server_on("before_corrections"):
    ann, bo, cy = map(sign_in, range(3))
    trip = call(ann, "inbox/list")["summaries"][0]["id"]
    fine, pin = ("Fine", "We leave at 6", [0, 2]), ("PIN 4821", None, [1, 2])
    assert shown_to(ann, trip) == shown_to(bo, trip) == [1, ("We leave at 6", None, []), fine, pin]
    assert shown_to(cy, trip) == [2, ("Fine", "hidden", [0, 2]), pin]

    lines = call(ann, "history/page", id=trip, start=None)["lines"]
    call(ann, "messages/correct", id=trip, position=lines[1]["position"], text="We leave at 7")
    assert shown_to(bo, trip) == [2, ("We leave at 7", None, [1]), fine, pin]

    for line in lines[1], lines[-1]:
        call(ann, "messages/take_back", id=trip, position=line["position"])
    assert shown_to(bo, trip) == [0, ("Fine", "taken_back", [0, 2])]
    assert shown_to(cy, trip) == [1, ("Fine", "hidden", [0, 2])]

# Ann wrote "Who can drive?". Bo read it and quoted it, and Cy quoted it without marking it read.
with server_on("before_reply_counts"):
    for number, unread_count in enumerate([2, 1, 2]):
        cookie = sign_in(number)
        trip = call(cookie, "inbox/list")["summaries"][0]["id"]
        _, question, *answers = call(cookie, "history/page", id=trip, start=None)["lines"]
        counts = [line["content"]["message"]["reply_count"] for line in [question, *answers]]
        assert counts == [2, 0, 0]
        replies = call(cookie, "history/replies", id=trip, message=question["position"])
        assert [reply["text"] for reply in replies["latest"]] == ["I can", "Me too"]
        assert call(cookie, "inbox/list")["total_unread"] == unread_count
