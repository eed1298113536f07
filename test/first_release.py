#!/usr/bin/env python3
"""Starts the built server on a signed bid that was saved before quotes had a scope revision.

first_release.zip has the journal that the first release wrote for `acknowledged_bid`, which is in
src/workbench.tests, once an executive had signed it.
"""
import os
import pathlib
import zipfile

from server import ADMIN, call, start_server


def standing(bid):
    return bid["summary"]["status"], bid["summary"]["total"], bid["items"][1]["coverage"]


with zipfile.ZipFile(pathlib.Path(__file__).with_suffix(".zip")) as journal:
    journal.extractall(os.environ.get("DATA", "data"))

server = start_server()
try:
    call("account/sign_in", **ADMIN)
    [listed] = call("bids/list", is_archived=False)
    bid = call("review/of_bid", id=listed["id"])
    assert standing(bid) == ("signed", 130_000, "acknowledged"), bid

    brook, footings = bid["quotes"][1], bid["items"][1]
    cut_down = brook["offer"] | {"item_ids": [footings["id"]]}
    change = {"was": brook["offer"], "now": cut_down}
    call("quotes/update", bid_id=bid["id"], id=brook["id"], change=change)
    bid = call("review/of_bid", id=bid["id"])
    assert standing(bid) == ("in_progress", 130_000, "overlap"), bid
    assert "canceled" in bid["signing"], bid
finally:
    server.kill()
    server.wait()
