#!/usr/bin/env python3
"""Checks that with 365 finished walks saved, the page and their list each open in under a second.

Page tests have a simulated clock, so this times a live Chromium.
"""
import datetime
import json
import os
import pathlib
import sys
import zlib

sys.dont_write_bytecode = True
import chromium

OLD_GAMES = pathlib.Path(__file__).parent / "../src/old_games"
SHOWING = "2027-01-11"

NEW_YEARS_EVE = "Date.now = () => new Date(2027, 11, 31, 12).getTime() + performance.now()"

# How many milliseconds the page took from its request, and the list from its click.
TIMES = """async () => {
  const drawn = async selector => {
    while (!document.querySelector(selector)) await new Promise(requestAnimationFrame);
    await new Promise(requestAnimationFrame);
    return performance.now();
  };
  const page = await drawn(".finale");
  document.querySelector("[aria-label='Daily walk']").click();
  const list = await drawn(".record") - page;
  return [page, list, [...document.querySelectorAll(".record dd")].map(it => it.textContent)];
}"""


def compact(value):
    return json.dumps(value, separators=(",", ":"))


def stand_in(date):
    """The largest kind of walk, sealed as in walk.stet. A replay would break the streak."""
    exhales = json.loads((OLD_GAMES / "mammoth.json").read_text())["exhales"]
    hinted = [{"word": "plain", "place": place} for _ in exhales for place in range(5)]
    moves = {"exhales": exhales, "hinted": hinted, "standing": {"arrived": 0}}
    seal = zlib.crc32((date + "".join(map(compact, moves.values()))).encode())
    return compact({"first_opened": date, **moves, "seal": seal})


if chromium.find() is None:
    sys.exit("This needs Chromium, on PATH or in CHROME_PATH.")

dates = [str(datetime.date(2027, 1, 1) + datetime.timedelta(days)) for days in range(365)]
saved = {f"breathing-elephant-walk/{date}": stand_in(date) for date in dates}
saved |= {f"breathing-elephant-walk-bench/{date}": '{"ribs":["sapling"]}' for date in dates}
saved[f"breathing-elephant-walk/{SHOWING}"] = (OLD_GAMES / "walk.json").read_text()
saved["breathing-elephant-showing"] = compact({"walk": SHOWING})

with chromium.open_tab(os.environ["SITE"]) as tab:
    tab.call("Page.addScriptToEvaluateOnNewDocument", source=NEW_YEARS_EVE)
    tab.visit()
    tab.run("saved => { for (const key in saved) localStorage.setItem(key, saved[key]) }", saved)

    # Other scripts share the machine, so the quickest of several tries is the one that counts.
    tries = []
    for _ in range(10):
        tab.visit()
        tries.append(tab.run(TIMES))

pages, lists, records = zip(*tries)
print(f"The page opened in {min(pages):.0f} ms, and the list in {min(lists):.0f} ms.")
if any(record != ["365", "55"] for record in records):
    sys.exit(f"Expected a streak of 365 and a best of 55, but saw {records}")
if max(min(pages), min(lists)) >= 1000:
    sys.exit("Each should take under a second.")
