#!/usr/bin/env python3
"""Edits the hardest exercises in a real Chromium, and fails if the page stalls for 1/3 s.

A page test runs a worker's job on the page's own thread and clock, so it can't see a stall.
From the project's top, on a machine that's otherwise idle: stet build && slow/keeps_up.py
"""
import functools, json, sys

sys.path.insert(0, "test")
from chromium import open_page

LONGEST_STALL_MS = 333
PARTS = ["near_hand", "far_hand", "hips", "near_foot", "far_foot"]


def key_pose(frame, lean=0, hips=(1030, 907), tilt=0):
    places = zip(PARTS, [(1060, 775), (1190, 795), hips, (1000, 80), (1030, 80)])
    pose = {part: {"x": x, "y": y} for part, (x, y) in places}
    pose.update(near_tilt=tilt, far_tilt=tilt)
    return {"frame": frame, "pose": {"lean": lean, **pose}, "caption": "Sit back"}


def clip(part, first, last):
    surface, along = ("rail", 150) if "hand" in part else ("floor", 1000)
    return {"part": part, "surface": surface, "along": along, "first": first, "last": last}


def exercise(keys, clips, most_lean=60):
    with open("site/src/samples/chair-version-1.json") as file:
        draft = json.load(file)
    draft["limits"]["trunk"]["high"] = most_lean
    draft["room"]["seat"]["is_present"] = False
    draft["room"]["rail"].update(top=980, is_present=True)
    return {**draft, "stet_version": 2, "last_frame": 300, "keys": keys, "clips": clips}


squatting = functools.partial(key_pose, lean=38, hips=(820, 640))
EXERCISES = {
    "a long fall with no cure": exercise(
        [key_pose(0), squatting(40)],
        [clip(part, 0, 19) for part in ["near_foot", "far_foot", "near_hand"]],
        most_lean=10,
    ),
    "150 falls that each have a cure": exercise(
        [key_pose(0)], [clip("near_foot", frame, frame) for frame in range(0, 300, 2)]
    ),
    "a key pose and five contacts on every frame": exercise(
        [key_pose(frame, frame % 2 * 50, (1030 + frame % 2 * 60, 880)) for frame in range(300)],
        [clip(part, frame, frame) for frame in range(300) for part in PARTS],
    ),
    "many contacts, of which only the last stop a squeeze": exercise(
        [key_pose(0)],
        [clip(part, frame, frame) for part in PARTS[:4] for frame in range(0, 300, 2)]
        + [clip("far_foot", frame, frame) for frame in range(301)],
    ),
    "a long fall on the toes with no cure": exercise(
        [key_pose(0), key_pose(40, hips=(930, 890), tilt=20), key_pose(280, hips=(930, 890), tilt=25)],
        [clip(part, 0, 300) for part in ["near_foot", "far_foot"]],
    ),
    "a long heel raise whose hips have to sink": exercise(
        [key_pose(0), key_pose(150, tilt=25), key_pose(300)],
        [clip(part, 0, 300) for part in ["near_foot", "far_foot"]],
    ),
    "a tilted key pose on every frame, with the feet taking turns": exercise(
        [key_pose(frame, frame % 2 * 50, (1030 + frame % 2 * 60, 880), 20) for frame in range(300)],
        [clip(part, frame, frame) for frame in range(300) for part in PARTS[:2] + [PARTS[3 + frame % 2]]],
    ),
}

# Takes each step, a moment apart, and then waits for the search. A timer measures the stalls.
EDIT = """async steps => {
  const sleep = ms => new Promise(done => setTimeout(done, ms))
  let longest = 0, last = performance.now()
  setInterval(() => { longest = Math.max(longest, -last + (last = performance.now())) }, 4)
  for (const [label, text] of steps) {
    const control = [...document.querySelectorAll("input, button")]
      .find(it => (it.ariaLabel ?? it.textContent).endsWith(label))
    if (text) {
      control.value = text
      for (const name of ["input", "change"]) control.dispatchEvent(new Event(name, { bubbles: true }))
    } else control.click()
    await sleep(300)
  }
  const edited = performance.now()
  while (document.querySelector(".looking")) await sleep(50)
  const count = selector => document.querySelectorAll(selector).length
  return {
    stall: longest, search: performance.now() - edited, answers: count(".offer, .no-offer"),
    title: JSON.parse(localStorage.exercise).title,
  }
}"""
# A crowded exercise can't be squeezed, so these come first, where a spare Undo does nothing.
RETIMING = [["Retime to", "1"], ["Retime to", "15"], ["Undo"], ["Undo"]]
STEPS = RETIMING + [["Title", f"Draft {number}"] for number in range(10)] + [
    ["Length", "14"], ["Length", "15"], ["Lean", "5"], ["near foot"], ["Undo"], ["Undo"],
    ["Far foot tilt", "30"], ["Undo"],
    ["Contacts"], [", delete"], ["Undo"],
]


def main():
    has_failed = False
    with open_page(most_seconds=500) as browser:
        for name, draft in EXERCISES.items():
            browser.run(f"localStorage.exercise = {json.dumps(json.dumps(draft))}")
            browser.visit()
            assert browser.run("document.querySelector('.tally').textContent.includes('301')")
            seen = browser.run(f"({EDIT})({json.dumps(STEPS)})")
            print(f"{name}: longest stall {seen['stall']:.0f} ms, "
                  f"{seen['answers']} answers after {seen['search'] / 1000:.1f} s more", flush=True)
            assert seen["title"] == "Draft 9" and seen["answers"] > 0
            has_failed |= seen["stall"] > LONGEST_STALL_MS
    sys.exit(has_failed)


main()
