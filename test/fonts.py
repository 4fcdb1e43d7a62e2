#!/usr/bin/env python3
"""The page can be played with the browser's font size at anything from 16 to 24 px."""
import json
import random
import sys

sys.dont_write_bytecode = True
from chromium import Tab

WINDOWS = [(360, 640), (390, 800), (667, 375), (1024, 768), (1152, 720), (1280, 720), (1366, 650), (1440, 900)]

# Lists what scrolls sideways, and each control that can't be scrolled down to, whole and uncovered.
FAULTS = """(() => {
  const faults = []
  const page = document.documentElement
  const dialog = document.querySelector("dialog[open]")

  // Chromium can leave a dialog with the scroll bar that it needed in the window before.
  for (const overflow of dialog ? ["hidden", ""] : []) {
    dialog.style.overflow = overflow
    dialog.getBoundingClientRect()
  }

  for (const part of [page, ...document.querySelectorAll("aside, .setting p, .day, dialog, .board, .results .fish-table")]) {
    if (part.scrollWidth > part.clientWidth) faults.push(`${part.className || part.localName} is too narrow`)
  }

  const controls = dialog?.querySelectorAll(":is(header, footer) button") ?? document.querySelectorAll(".controls :is(input, button)")
  if (controls.length < (dialog ? 1 : 7)) faults.push(`there are ${controls.length} controls`)
  for (const control of controls) {
    const name = control.ariaLabel ?? control.innerText
    const before = control.getBoundingClientRect();
    (dialog ?? page).scrollBy(0, before.y + before.height / 2 - innerHeight / 2)
    const box = control.getBoundingClientRect()
    const corner = box.height / 4  // A rounded corner takes no click.
    const points = [box.left + corner, box.x + box.width / 2, box.right - corner]
      .flatMap(x => [box.top + corner, box.y + box.height / 2, box.bottom - corner].map(y => [x, y]))
    const is_on_screen = box.left >= 0 && box.right <= page.clientWidth && box.top >= -0.5 && box.bottom <= innerHeight + 0.5
    if (!is_on_screen || control.scrollWidth > control.clientWidth) faults.push(`${name} is cut off`)
    else if (!points.every(([x, y]) => document.elementFromPoint(x, y) == control)) faults.push(`${name} is covered`)
  }

  return faults
})()"""


def set_font_size(tab, pixels):
    tab.call("Page.setFontSizes", fontSizes={"standard": pixels})
    tab.wait_until(f"getComputedStyle(document.documentElement).fontSize == '{pixels}px'")


def click(tab, label):
    """Scrolls down to a button if need be, and clicks whatever is at its middle."""
    x, y = tab.evaluate("""(label => {
      const within = document.querySelector("dialog[open]") ?? document
      const button = [...within.querySelectorAll("button")].find(one => one.innerText == label)
      button.scrollIntoView({ block: "center" })
      const box = button.getBoundingClientRect()
      return [box.x + box.width / 2, box.y + box.height / 2]
    })""" + f"({json.dumps(label)})")
    assert not tab.evaluate("document.documentElement.scrollWidth > document.documentElement.clientWidth"), "it scrolls sideways"
    for step in ["mousePressed", "mouseReleased"]:
        tab.call("Input.dispatchMouseEvent", type=step, x=x, y=y, button="left", clickCount=1)


def play(tab):
    tab.open_season(10)
    click(tab, "Wide")
    tab.wait_for_text("holds over 30 cm")
    click(tab, "Throw")
    tab.wait_for_text("4 throws left")
    tab.wait_for_text("Season 10, evening 1 of 7")
    tab.open_season(10, ["throw"] * 5)
    click(tab, "Next evening")
    tab.wait_for_text("Season 10, evening 2 of 7")


def faults_in_any_window(tab, screen):
    """Tries each font size in drawn windows, most of them small, and every fourth in the usual ones too."""
    rng = random.Random(screen)
    faults = []
    for pixels in range(16, 25):
        set_font_size(tab, pixels)
        drawn = [(round(360 * 7 ** rng.random()), round(300 * 5 ** rng.random())) for _ in range(6)]
        for width, height in drawn + (WINDOWS if pixels % 4 == 0 else []):
            tab.resize(width, height)
            faults += [f"{screen}, at {pixels} px in {width} by {height}: {fault}" for fault in tab.evaluate(FAULTS)]
    set_font_size(tab, 16)
    tab.resize(1280, 800)
    return faults


with Tab() as tab:
    six_evenings = (["throw"] * 5 + ["move_on"]) * 6
    tab.open_season(10, ["throw"] * 4)
    faults = faults_in_any_window(tab, "before a throw")
    click(tab, "Throw")
    tab.wait_for_text("Back to the pier")
    faults += faults_in_any_window(tab, "on the board")
    click(tab, "Back to the pier")
    tab.wait_until("!document.querySelector('dialog')")
    faults += faults_in_any_window(tab, "after an evening")
    tab.open_season(10, six_evenings + ["throw"] * 5)
    click(tab, "See results")
    tab.wait_for_text("Season 10 is over")
    faults += faults_in_any_window(tab, "in the results")

    # Season 9999 has the longest name, and a touch screen has the largest buttons.
    tab.call("Emulation.setTouchEmulationEnabled", enabled=True)
    tab.open_season(9999, six_evenings)
    faults += faults_in_any_window(tab, "on a touch screen")
    tab.evaluate("document.querySelector('[aria-label=Wednesday]').click()")
    tab.wait_for_text("Back to season 9999, evening 7")
    faults += faults_in_any_window(tab, "in the week")
    assert not faults, "\n".join([f"{len(faults)} faults:", *faults])

    tab.call("Emulation.setTouchEmulationEnabled", enabled=False)
    for pixels in [20, 24]:
        set_font_size(tab, pixels)
        for width, height in WINDOWS:
            print(f"playing at {pixels} px in {width} by {height}", flush=True)
            tab.resize(width, height)
            play(tab)
