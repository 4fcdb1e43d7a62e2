#!/usr/bin/env python3
"""The rule for a touch holds on a page that's too busy to hear each move as it's made."""
import sys
import time

sys.dont_write_bytecode = True
from chromium import Tab


def touch(tab, step, when, *heights):
    points = [{"x": 200, "y": y} for y in heights]
    tab.send("Input.dispatchTouchEvent", type=step, touchPoints=points, timestamp=when)


def throws_left_after(tab, still_seconds):
    """A finger rests, and then swipes 220 pixels in 0.4 seconds while the page is stalled."""
    tab.open_season(10)
    start = time.time()
    touch(tab, "touchStart", start, 350)
    tab.wait_for_text("Let go when the ring turns gold.")
    tab.evaluate("setTimeout(() => { for (const end = Date.now() + 1000; Date.now() < end;); })")
    time.sleep(0.2)
    for step in range(1, 21):
        touch(tab, "touchMove", start + still_seconds + step * 0.02, 350 - step * 11)
    touch(tab, "touchEnd", start + still_seconds + 0.4)
    tab.wait_until("!document.body.innerText.includes('Let go when')")
    return tab.evaluate("document.querySelector('.throws').innerText")


with Tab() as tab:
    tab.resize(390, 800)
    tab.call("Emulation.setTouchEmulationEnabled", enabled=True)
    assert throws_left_after(tab, still_seconds=0.3) == "4 throws left"
    assert throws_left_after(tab, still_seconds=0.0) == "5 throws left"
