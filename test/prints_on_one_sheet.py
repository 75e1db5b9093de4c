#!/usr/bin/env python3
"""Prints pose strips to PDF in a real Chromium, and fails unless each takes one sheet.

A page test applies the print styles, but doesn't break the page into sheets.
"""
import base64, itertools, json, re, sys

from chromium import open_page

PAPERS = {"A4": (8.27, 11.69), "Letter": (8.5, 11)}

# In inches. These are none, the browser's own, and wide ones.
MARGINS = [0, 0.4, 1]

# Each strip is an example, with key poses added on some frames. A row holds up to six pictures, so
# these have every shape from one tall picture to fourteen rows.
STRIPS = [("Step up", [10]), ("Step up", [10, 20]), ("New exercise", [40])] + [
    ("New exercise", list(range(1, poses))) for poses in [1, 3, 4, 5, 6, 7, 9, 12, 13, 19, 37, 81]
]

OPEN_STRIP = """async (example, frames) => {
  const settle = () => new Promise(done => setTimeout(done, 20))
  const control = label => [...document.querySelectorAll("input, button, [role=menuitem]")]
    .find(it => (it.ariaLabel ?? it.textContent) == label)
  const click = label => (control(label).click(), settle())
  await click("Start from")
  await click(example)
  for (const frame of frames) {
    control("Playhead").value = frame
    control("Playhead").dispatchEvent(new Event("input", { bubbles: true }))
    await settle()
    await click("Add key pose")
  }
  await click("Pose strip")
  return document.querySelectorAll(".sheet text[text-anchor=middle]").length
}"""


def count_sheets(browser, paper, way, margin):
    width, height = PAPERS[paper]
    margins = {f"margin{side}": margin for side in ["Top", "Bottom", "Left", "Right"]}
    reply = browser.call(
        "Page.printToPDF", paperWidth=width, paperHeight=height, landscape=way == "landscape", **margins
    )
    return len(re.findall(rb"/Type /Page\b", base64.b64decode(reply["data"])))


def main():
    has_failed = False
    with open_page(most_seconds=300) as browser:
        for example, frames in STRIPS:
            browser.visit()
            poses = browser.run(f"({OPEN_STRIP})({json.dumps(example)}, {frames})")
            assert poses > len(frames)
            for setup in itertools.product(PAPERS, ["portrait", "landscape"], MARGINS):
                sheets = count_sheets(browser, *setup)
                if sheets != 1:
                    print(f"{example}, {poses} poses, {setup}: {sheets} sheets")
                    has_failed = True
    sys.exit(has_failed)


main()
