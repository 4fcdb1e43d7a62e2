#!/usr/bin/env python3
"""The page can be played with the browser's font size at anything from 16 to 24 px."""
import json
import sys

sys.dont_write_bytecode = True
from chromium import Tab

WINDOWS = [(360, 640), (390, 800), (667, 375), (1024, 768), (1152, 720), (1280, 720), (1366, 650), (1440, 900)]


def set_font_size(tab, pixels):
    tab.call("Page.setFontSizes", fontSizes={"standard": pixels})


def click(tab, label):
    """Scrolls down to a button if need be, and clicks whatever is at its middle."""
    x, y = tab.evaluate("""(label => {
      const within = document.querySelector("dialog[open]") ?? document
      const button = [...within.querySelectorAll("button")].find(one => one.innerText == label)
      button.scrollIntoView({ block: "center" })
      const box = button.getBoundingClientRect()
      return [box.x + box.width / 2, box.y + box.height / 2]
    })""" + f"({json.dumps(label)})")
    assert not tab.evaluate("document.documentElement.scrollWidth > document.documentElement.clientWidth"), "it scrolls sideways"
    for step in ["mousePressed", "mouseReleased"]:
        tab.call("Input.dispatchMouseEvent", type=step, x=x, y=y, button="left", clickCount=1)


def play(tab):
    tab.open_season(10)
    click(tab, "Wide")
    tab.wait_for_text("holds over 30 cm")
    click(tab, "Throw")
    tab.wait_for_text("4 throws left")
    tab.wait_for_text("Season 10, evening 1 of 7")
    tab.open_season(10, ["throw"] * 5)
    click(tab, "Next evening")
    tab.wait_for_text("Season 10, evening 2 of 7")


with Tab() as tab:
    for pixels in [20, 24]:
        set_font_size(tab, pixels)
        for width, height in WINDOWS:
            print(f"playing at {pixels} px in {width} by {height}", flush=True)
            tab.resize(width, height)
            play(tab)
