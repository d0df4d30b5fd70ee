#!/usr/bin/env python3
"""Checks that no part of her or her crew ever swings out of the picture.

Page tests hold CSS animations still, so this steps through them in a live Chromium.
"""
import json
import os
import pathlib
import sys

sys.dont_write_bytecode = True
import chromium

# The boxes leave out a part's outline, which this allows for, in the scene's own units.
MARGIN = 7

# The parts that come within the margin of the picture's edge, at any moment of their animations.
# Her strings fade out into the sky, and what she breathes out is meant to fly off.
STRAYS = """async margin => {
  while (!document.querySelector(".puppeteer")) await new Promise(requestAnimationFrame);
  const scene = document.querySelector(".scene");
  const edge = scene.getBoundingClientRect(), gap = margin * scene.getScreenCTM().a;
  const parts = scene.querySelectorAll(":is(.barrel, .tail, .leg, .head, .puppeteer) > *");
  const shapes = [...parts].flatMap(part => [part, ...part.querySelectorAll("*")])
    .filter(part => part.tagName != "g");
  const strays = new Set();
  for (let time = 2000; time < 10000; time += 100) {
    for (const animation of document.getAnimations()) {
      animation.pause();
      animation.currentTime = time;
    }
    for (const shape of shapes) {
      const box = shape.getBoundingClientRect();
      const across = Math.min(box.left - edge.left, edge.right - box.right);
      if (Math.min(across, box.top - edge.top, edge.bottom - box.bottom) < gap) {
        strays.add(shape.closest(".barrel, .tail, .leg, .head, .puppeteer").getAttribute("class"));
      }
    }
  }
  return shapes.length > 0 ? [...strays] : ["nothing was drawn"];
}"""

if chromium.find() is None:
    sys.exit("This needs Chromium, on PATH or in CHROME_PATH.")

with chromium.open_tab(os.environ["SITE"]) as tab:
    tab.visit()
    saved = pathlib.Path(__file__).parent / "../src/old_games/mammoth.json"
    whole = json.loads(saved.read_text())

    # She's asleep, stirring, walking with her deepest chest, and trumpeting at the sea.
    for moves in [0, 5, 13, 14]:
        journal = json.dumps({**whole, "exhales": whole["exhales"][:moves]})
        tab.run("text => localStorage.setItem('breathing-elephant', text)", journal)
        tab.visit()
        for width, height in [(1280, 800), (1024, 768), (1920, 1080), (360, 640), (844, 390)]:
            window = {"width": width, "height": height, "deviceScaleFactor": 1, "mobile": False}
            tab.call("Emulation.setDeviceMetricsOverride", **window)
            if strays := tab.run(STRAYS, MARGIN):
                when = f"At {width}x{height}, after {moves} moves"
                sys.exit(f"{when}, these reach the edge: {strays}")
