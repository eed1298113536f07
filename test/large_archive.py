#!/usr/bin/env python3
"""Gives the built server years of large bids, and checks that it still lists them."""
from server import call, running_server

ARCHIVED = 1500
DETAILS = {"project": "Tower", "client": "City", "due": "2030-01-01T12:00:00Z"}

with running_server():
    current = call("bids/start", work_from=None, details=DETAILS)
    lines = "\n".join(f"Supply and install the item number {i}" for i in range(500))
    call("items/add", bid_id=current, trade="Mechanical systems", lines=lines)
    for _ in range(ARCHIVED):
        bid_id = call("bids/start", work_from=current, details=DETAILS)
        call("bids/set_archived", bid_id=bid_id, is_archived=True)

    assert [bid["id"] for bid in call("bids/list", is_archived=False)] == [current]
    assert [bid["summary"]["gaps"] for bid in call("bids/list", is_archived=True)] == [500] * ARCHIVED
    assert call("bids/has_archived") is True
