#!/usr/bin/env python3
"""Runs the built server on a day of two quotes a second, each posted alone with its own key."""
import asyncio
import json

from harness import TOKENS, Server, gram_at

POSTS = 2 * 86_400
CONNECTIONS = 200
QUOTE = dict(dealer="noor", side="ask", at="2024-01-01T08:00:00Z", expires="2024-01-01T09:00:00Z")


async def post_all(posts):
    """Posts a quote for each key and price, over one connection. Returns the statuses.

    `Server.call` opens a connection for each request, which is too slow for this many.
    """
    reader, writer = await asyncio.open_connection("127.0.0.1", server.port)
    statuses = set()
    for key, price in posts:
        body = json.dumps({"quotes": [QUOTE | gram_at(price)]})
        writer.write(
            f"POST /quotes HTTP/1.1\r\nhost: 127.0.0.1\r\nidempotency-key: post-{key}\r\n"
            f"authorization: Bearer {TOKENS['feed']}\r\ncontent-type: application/json\r\n"
            f"content-length: {len(body)}\r\n\r\n{body}".encode()
        )
        head = (await reader.readuntil(b"\r\n\r\n")).lower()
        await reader.readexactly(int(head.split(b"content-length:")[1].split()[0]))
        statuses.add(int(head.split()[1]))
    writer.close()
    return statuses


async def check():
    posts = [(key, 300) for key in range(POSTS)]
    shares = [posts[first::CONNECTIONS] for first in range(CONNECTIONS)]
    statuses = set().union(*await asyncio.gather(*map(post_all, shares)))
    assert statuses == {201}, statuses

    # The first key and the last are both still known, so another quote can't use them.
    assert await post_all([(0, 301), (POSTS - 1, 301)]) == {409}


with Server() as server:
    asyncio.run(check())
