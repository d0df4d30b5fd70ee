#!/usr/bin/env python3
"""Watches the puppet in a live Chromium, since page tests hold CSS animations still.

It measures screenshots. When she once floated, only the pixels showed it, and the page still
reported every part in its right place. Positions are in the scene's own units.
"""
import json
import math
import os
import pathlib
import sys
import time

sys.dont_write_bytecode = True
import chromium

GROUND = 730
FEET = ["near hind", "near fore", "far hind", "far fore"]

# Each of these is painted a color of its own, and everything else is hidden.
MARKS = {
    "lamp": (".lamp", [255, 0, 255]),
    "trunk": (".joint > ellipse", [0, 255, 255]),
    "near hind": (".near.hind .ivory", [255, 0, 0]),
    "near fore": (".near.fore .ivory", [0, 255, 0]),
    "far hind": (".far.hind .ivory", [0, 0, 255]),
    "far fore": (".far.fore .ivory", [255, 255, 0]),
    "road": (".milestone", [255, 128, 0]),
}

PAINT = """async (marks, extra) => {
  while (!document.querySelector(".road")) await new Promise(requestAnimationFrame);
  const sheet = new CSSStyleSheet();
  sheet.replaceSync(`body * { visibility: hidden } ${extra}`);
  for (const [part, color] of Object.values(marks)) {
    const paint = `fill: rgb(${color}) !important; stroke: none !important`;
    sheet.insertRule(`${part} { visibility: visible; ${paint} }`);
  }
  document.adoptedStyleSheets = [...document.adoptedStyleSheets, sheet];
  const stone = document.createElementNS("http://www.w3.org/2000/svg", "circle");
  for (const pair of Object.entries({ class: "milestone", cx: 940, cy: 768, r: 8 })) {
    stone.setAttribute(...pair);
  }
  document.querySelector(".road").append(stone);
}"""

LOCATE = """async (marks, png) => {
  const bytes = Uint8Array.from(atob(png), letter => letter.charCodeAt(0));
  const picture = await createImageBitmap(new Blob([bytes]));
  const canvas = new OffscreenCanvas(picture.width, picture.height).getContext("2d");
  canvas.drawImage(picture, 0, 0);
  const { data, width } = canvas.getImageData(0, 0, picture.width, picture.height);
  const toScene = document.querySelector(".scene").getScreenCTM().inverse();
  const found = {};
  for (const [name, [, [r, g, b]]] of Object.entries(marks)) {
    let x = 0, y = 0, count = 0;
    for (let i = 0; i < data.length; i += 4) {
      if (data[i] != r || data[i + 1] != g || data[i + 2] != b) continue;
      x += i / 4 % width;
      y += Math.floor(i / 4 / width);
      count += 1;
    }
    const middle = new DOMPoint(x / count, y / count).matrixTransform(toScene);
    if (count > 0) found[name] = [Math.round(middle.x), Math.round(middle.y)];
  }
  return found;
}"""

PRESS = """async label => {
  [...document.querySelectorAll("button")].find(button => button.textContent == label).click();
  await new Promise(requestAnimationFrame);
}"""


def expect(holds, what, seen):
    if not holds:
        sys.exit(f"Expected that {what}, but saw {seen}")


def open_game(tab, moves, extra_style=""):
    """Opens the saved elephant, as she was after this many moves."""
    saved = pathlib.Path(__file__).parent / "../src/old_games/elephant.json"
    journal = json.loads(saved.read_text())
    journal["exhales"] = journal["exhales"][:moves]
    tab.run("text => localStorage.setItem('breathing-elephant', text)", json.dumps(journal))
    tab.visit()
    tab.run(PAINT, MARKS, extra_style)


def look(tab):
    return tab.run(LOCATE, MARKS, tab.call("Page.captureScreenshot")["data"])


def still_pose(tab, moves):
    open_game(tab, moves, "* { animation: none !important }")
    return look(tab)


def watch(tab, seconds, what, until):
    """Takes pictures for this long, and on a slow machine, until they show what's expected."""
    start, frames = time.monotonic(), []
    while time.monotonic() - start < seconds or len(frames) < 5 or not until(frames):
        expect(time.monotonic() - start < 40, what, frames[-5:])
        frames.append(look(tab))
    return frames


def travel(frames, mark, axis=0):
    places = [frame[mark][axis] for frame in frames if mark in frame]
    return max(places, default=0) - min(places, default=0)


def is_near(frame, mark, place, within):
    return mark in frame and math.dist(frame[mark], place) <= within


def keeps_her_pose(frames, pose):
    for frame in frames:
        for mark, sway in [("lamp", 15), ("trunk", 90)]:
            expect(is_near(frame, mark, pose[mark], sway), f"her {mark} is by {pose[mark]}", frame)


def is_standing(frame):
    lowest = max((frame[foot][1] for foot in FEET if foot in frame), default=0)
    return is_near(frame, "lamp", (352, 82), 15) and abs(lowest - GROUND) <= 15


def she_sleeps_on_the_ground_and_breathes(tab, moves):
    pose = still_pose(tab, moves)
    open_game(tab, moves)
    frames = watch(tab, 2.5, "she breathes", lambda frames: travel(frames, "lamp", axis=1) >= 3)
    keeps_her_pose(frames, pose)
    for frame in frames:
        # Her belly is 482 below her lamp.
        expect(is_near(frame, "lamp", (352, GROUND - 482), 15), "she lies on the ground", frame)
        for foot in FEET[:2]:
            expect(is_near(frame, foot, pose[foot], 15), f"her {foot} leg is folded", frame)
    expect(travel(frames, "road") == 0, "the road is still", frames)


def she_gets_up_and_walks(tab):
    pose = still_pose(tab, 4)
    open_game(tab, 3)
    for label in ["Hint"] * 4 + ["Breathe out"]:
        tab.run(PRESS, label)

    def has_risen(frames):
        return is_standing(frames[-1]) and is_near(frames[-1], "trunk", pose["trunk"], 90)

    def is_walking(frames):
        road = [frame["road"][0] for frame in frames if "road" in frame]
        backward = sum(after < before for before, after in zip(road, road[1:]))
        return backward > len(road) / 2 and all(travel(frames, foot) >= 110 for foot in FEET)

    watch(tab, 4, "she gets up, and stops trumpeting", has_risen)
    frames = watch(tab, 4, "every foot strides, and the road slides behind her", is_walking)
    keeps_her_pose(frames, pose)
    for frame in frames:
        expect(is_standing(frame), "she has a foot on the ground", frame)


def she_stops_at_the_sea(tab):
    pose = still_pose(tab, 10)
    open_game(tab, 10)
    frames = watch(tab, 3, "her trunk sways", lambda frames: travel(frames, "trunk") >= 10)
    keeps_her_pose(frames, pose)
    expect(all(map(is_standing, frames)), "she stands on the ground", frames)
    expect(all(travel(frames, mark) <= 1 for mark in FEET + ["road"]), "she has stopped", frames)


if chromium.find() is None:
    sys.exit("This needs Chromium, on PATH or in CHROME_PATH.")

with chromium.open_tab(os.environ["SITE"]) as tab:
    window = {"width": 1200, "height": 700, "deviceScaleFactor": 1, "mobile": False}
    tab.call("Emulation.setDeviceMetricsOverride", **window)
    tab.visit()
    she_sleeps_on_the_ground_and_breathes(tab, moves=0)
    she_sleeps_on_the_ground_and_breathes(tab, moves=2)
    she_gets_up_and_walks(tab)
    she_stops_at_the_sea(tab)
