#!/usr/bin/env python3
"""The rule for a touch holds on a page that hears a finger's moves late, or misses its lifting."""
import sys
import time

sys.dont_write_bytecode = True
from chromium import Tab


def touch(tab, step, when, *heights):
    points = [{"x": 200, "y": y} for y in heights]
    tab.send("Input.dispatchTouchEvent", type=step, touchPoints=points, timestamp=when)


def throws_left_after(tab, still_seconds):
    """A finger rests, and then swipes 220 pixels in 0.4 seconds while the page is stalled."""
    tab.open_season(10)
    start = time.time()
    touch(tab, "touchStart", start, 350)
    tab.wait_for_text("Let go when the ring turns gold.")
    tab.evaluate("setTimeout(() => { for (const end = Date.now() + 1000; Date.now() < end;); })")
    time.sleep(0.2)
    for step in range(1, 21):
        touch(tab, "touchMove", start + still_seconds + step * 0.02, 350 - step * 11)
    touch(tab, "touchEnd", start + still_seconds + 0.4)
    tab.wait_until("!document.body.innerText.includes('Let go when')")
    return tab.evaluate("document.querySelector('.throws').innerText")


def throw_after_unheard_lift(tab):
    """A page that's left with a finger on the cove, and then gone back to, may never hear it lift."""
    tab.open_season(10)
    tab.evaluate("addEventListener('pointerup', event => event.stopPropagation(), { capture: true, once: true })")
    touch(tab, "touchStart", time.time(), 350)
    touch(tab, "touchMove", time.time(), 250)
    touch(tab, "touchEnd", time.time())
    touch(tab, "touchStart", time.time(), 350)
    tab.wait_for_text("Let go when the ring turns gold.")
    touch(tab, "touchEnd", time.time() + 0.25)
    tab.wait_for_text("4 throws left")


with Tab() as tab:
    tab.resize(390, 800)
    tab.call("Emulation.setTouchEmulationEnabled", enabled=True)
    assert throws_left_after(tab, still_seconds=0.3) == "4 throws left"
    assert throws_left_after(tab, still_seconds=0.0) == "5 throws left"
    throw_after_unheard_lift(tab)
