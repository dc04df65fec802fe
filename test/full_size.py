#!/usr/bin/env python3
"""Starts the built server, fills a conversation with 20 people and over 5,000 of the longest
messages, kills the server, and reads everything back. Then a page of them is corrected to the
limit and taken back, someone comes and goes thousands of times, one person's list is flooded until
they block its host, one message gets thousands of replies, and a small server's memory is filled.
It prints how long reads take."""
import time
import urllib.error
from concurrent.futures import ThreadPoolExecutor
from itertools import cycle

from built_server import call, email_of, join, server

EMAILS = [email_of(number) for number in range(20)]
MESSAGE_COUNT = 5_100
FLOOD_COUNT = 12_000
RETURN_COUNT = 2_500
REPLY_COUNT = 5_500


def timed(cookie, export, **arguments):
    start = time.monotonic()
    result = call(cookie, export, **arguments)
    print(f"{export}: {(time.monotonic() - start) * 1000:.0f} ms")
    return result


def write(cookie, conversation, number, quoting=None):
    text = f"#{number} ".ljust(4_000, "é")
    call(cookie, "messages/send", id=conversation, text=text, quoting=quoting, seen_through=None)


def correct_to_limit(cookie, conversation, position):
    for number in range(10):
        text = f"Corrected {position}.{number} ".ljust(4_000, "é")
        call(cookie, "messages/correct", id=conversation, position=position, text=text)


def pester(cookie, email):
    """Each of these characters takes six bytes in a reply."""
    unwanted = call(cookie, "conversations/start", title="Spam", emails=[email])
    call(cookie, "messages/send", id=unwanted, text="\x01" * 4_000, quoting=None, seen_through=None)


def fill_memory(cookies, conversation):
    message = {"id": conversation, "text": "🙂" * 4_000, "quoting": None, "seen_through": None}
    try:
        for cookie in cycle(cookies):
            call(cookie, "messages/send", **message)
    except urllib.error.HTTPError as refusal:
        assert refusal.code == 507


with server():
    host, reader, *_, wanderer = map(join, range(20))
    conversation = call(host, "conversations/start", title="Full", emails=EMAILS)
    with ThreadPoolExecutor(8) as pool:
        list(pool.map(lambda number: write(host, conversation, number), range(MESSAGE_COUNT)))

with server():
    assert timed(reader, "inbox/list")["summaries"][0]["unread_count"] == MESSAGE_COUNT

    # The first line is the one that starts the conversation.
    lines = timed(reader, "history/page", id=conversation, start=0)["lines"]
    assert len(lines) == 200
    assert len(lines[-1]["content"]["message"]["receipt"]["waiting_for"]) == 19
    timed(reader, "messages/mark_read", id=conversation, through=lines[-1]["position"])
    assert call(reader, "inbox/list")["summaries"][0]["unread_count"] == MESSAGE_COUNT - 199

    found = timed(reader, "search/find", id=conversation, words=f"#{MESSAGE_COUNT - 1}")
    assert len(found["newest_first"]) == 1 and not found["is_complete"]

    # These messages are too old for a search to reach, but their corrections aren't.
    positions = [line["position"] for line in lines[1:]]
    with ThreadPoolExecutor(8) as pool:
        list(pool.map(lambda position: correct_to_limit(host, conversation, position), positions))
    assert timed(reader, "inbox/list")["total_unread"] == MESSAGE_COUNT - 199 + 1_990
    lines = timed(reader, "history/page", id=conversation, start=0)["lines"]
    assert lines[1]["content"]["message"]["text"].startswith(f"Corrected {positions[0]}.9 ")
    assert len(lines[1]["content"]["message"]["receipt"]["waiting_for"]) == 19
    assert len(timed(reader, "history/wordings", id=conversation, message=positions[0])) == 11
    found = timed(reader, "search/find", id=conversation, words=f"Corrected {positions[0]}.")
    assert [match["position"] for match in found["newest_first"]] == positions[:1]

    timed(host, "messages/take_back", id=conversation, position=positions[0])
    for position in positions:
        call(host, "messages/take_back", id=conversation, position=position)
    assert call(reader, "inbox/list")["total_unread"] == MESSAGE_COUNT - 199
    for start in [0, None]:
        assert "Corrected" not in str(call(reader, "history/page", id=conversation, start=start))

    # Everyone has a namesake, whom the reader met before all of these lines.
    for _ in range(RETURN_COUNT):
        call(wanderer, "conversations/leave", id=conversation)
        call(host, "conversations/add_people", id=conversation, emails=EMAILS[-1:])
    lines = timed(reader, "history/page", id=conversation, start=None)["lines"]
    assert lines[-1]["author"]["name"] == f"Person 0 ({EMAILS[0]})"

    with ThreadPoolExecutor(8) as pool:
        list(pool.map(lambda _: pester(host, EMAILS[1]), range(FLOOD_COUNT)))
    page = timed(reader, "inbox/list")
    assert len(page["summaries"]) == 50
    assert page["total_unread"] == FLOOD_COUNT + MESSAGE_COUNT - 199
    assert call(reader, "inbox/list", words="full")["summaries"][0]["id"] == conversation
    assert len(timed(reader, "contacts/mine")) == 19

    timed(reader, "blocks/block_host", id=page["summaries"][0]["id"])
    assert len(timed(reader, "contacts/mine")) == 18
    hidden = timed(reader, "inbox/list")
    assert hidden["summaries"] == [] and hidden["total_unread"] == 0
    timed(reader, "blocks/unblock", host_id=call(reader, "blocks/mine")[0]["id"])
    assert call(reader, "inbox/list")["total_unread"] == page["total_unread"]

# The replies are spread over all of a message's wordings, and the latecomer got only the first.
with server(DATA="replies"):
    host, reader, *_, latecomer = map(join, range(20))
    conversation = call(host, "conversations/start", title="Replies", emails=EMAILS)
    write(host, conversation, 0)
    question = call(host, "history/page", id=conversation, start=None)["lines"][-1]["position"]
    call(latecomer, "conversations/leave", id=conversation)
    correct_to_limit(host, conversation, question)
    call(host, "conversations/add_people", id=conversation, emails=EMAILS[-1:])
    wordings = call(host, "history/wordings", id=conversation, message=question)
    quoted = [wording["position"] for wording in wordings] * (REPLY_COUNT // 11)
    with ThreadPoolExecutor(8) as pool:
        list(pool.map(lambda reply: write(host, conversation, *reply), enumerate(quoted)))

with server(DATA="replies"):
    for cookie, count in (reader, REPLY_COUNT), (latecomer, REPLY_COUNT // 11):
        lines = timed(cookie, "history/page", id=conversation, start=question)["lines"]
        replies = timed(cookie, "history/replies", id=conversation, message=question)
        assert lines[0]["content"]["message"]["reply_count"] == replies["count"] == count
        assert len(replies["latest"]) == 50

    newest = timed(reader, "history/page", id=conversation, start=None)["lines"]
    listed = call(reader, "history/replies", id=conversation, message=question)["latest"]
    assert [reply["position"] for reply in listed] == [line["position"] for line in newest]
    timed(host, "messages/take_back", id=conversation, position=question)
    assert call(reader, "history/replies", id=conversation, message=question)["count"] == 0

# People can still leave, block the host, take back or be removed when there's no room for messages.
# That holds for the busy one too, who has made over 1,000 changes that day.
with server(DATA="small", STET_MEMORY="64M", STET_CORES="1"):
    *cookies, busy = map(join, range(5))
    host, leaver, removed, blocker = cookies
    conversation = call(host, "conversations/start", title="Small", emails=EMAILS[:4])
    removed_id = call(removed, "contacts/me")["id"]
    call(leaver, "messages/send", id=conversation, text="PIN", quoting=None, seen_through=None)
    pin = call(leaver, "history/page", id=conversation, start=None)["lines"][-1]["position"]
    chatter = call(host, "conversations/start", title="Chatter", emails=EMAILS[4:5])
    for _ in range(1_100):
        call(busy, "messages/send", id=chatter, text="Hi", quoting=None, seen_through=None)
    last = call(busy, "history/page", id=chatter, start=None)["lines"][-1]["position"]

    fill_memory(cookies, conversation)
    call(leaver, "conversations/leave", id=conversation)
    for _ in range(2):
        call(leaver, "messages/take_back", id=conversation, position=pin)
    assert call(host, "history/wordings", id=conversation, message=pin) == []
    call(host, "conversations/remove_person", id=conversation, person_id=removed_id)
    for _ in range(2):
        call(blocker, "blocks/block_host", id=conversation)
    assert len(call(host, "conversations/details", id=conversation)["present"]) == 1
    assert call(blocker, "inbox/list")["summaries"] == []

    call(busy, "messages/take_back", id=chatter, position=last)
    call(busy, "conversations/leave", id=chatter)
    call(busy, "blocks/block_host", id=chatter)
    assert call(host, "history/wordings", id=chatter, message=last) == []
    assert len(call(host, "conversations/details", id=chatter)["present"]) == 1
    assert len(call(busy, "blocks/mine")) == 1
