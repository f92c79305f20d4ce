"""Plays real videos in the monitors, and checks what they show.

How many frames are dropped depends on how busy the machine is, so that's only printed.
"""
import json
import os
import pathlib
import sys

from .tab import find_chromium, open_tab

SMALL = {"width": 224, "height": 128, "bitrate": 400_000, "from": 7250, "to": 7750}
HD = {**SMALL, "width": 1920, "height": 1080, "bitrate": 8_000_000}
FREE = {"name": "Free", "breaks": 1, "ad_seconds": 30, "shortest_act": 200, "longest_act": 400}
CAN_ENCODE = """VideoEncoder.isConfigSupported({ codec: "avc1.640028", width: 224, height: 128 })
    .then(answer => answer.supported)"""


def skip(reason):
    pathlib.Path(os.environ["SKIP_FILE"]).write_text(reason)
    sys.exit(0)


def watch(tab, cut, video, mishaps):
    sources = {"title": "Pilot", "rate": "pal", "length": "10:00", "shots": str(cut / 25)}
    tab.open({"sources": sources, "plans": [FREE]})
    if not tab.run(CAN_ENCODE):
        skip("This Chromium can't make an H.264 video.")
    tab.run(pathlib.Path(__file__).with_name("monitors.js").read_text())
    tab.run(f"makeVideo({json.dumps(video)}).then(choose)")
    waiting = tab.run("atRest()")
    seen = tab.run(f"play({json.dumps(mishaps)})")
    return {**seen, "at_rest": [waiting, tab.run("atRest()")]}


def faults_of(seen, cut, video):
    first, last = cut - 125, min(cut, video["to"]) - 1
    next_frame = min(cut, video["to"] - 1)

    # The left monitor is waiting on its last frame when Play is pressed.
    left = seen["before"][1:] if seen["before"][0] == last else seen["before"]
    right, stretches = seen["after"], seen["stretches"]
    rules = {
        f"it waits at {seen['at_rest']}": seen["at_rest"] == [[last, next_frame]] * 2,
        f"the left monitor shows {max(left)}": max(left) == last,
        f"the left monitor starts on {left[0]}": left[0] == first,
        "the left monitor goes back": left == sorted(left),
        f"the left video plays {stretches}": len(stretches) == 1
        and stretches[0][0] < first + 1
        and stretches[0][1] > last - 1,
        f"the right monitor shows {min(right)}": right[0] == min(right) == next_frame,
        "the right monitor doesn't play": len(right) > 1 or cut >= video["to"],
    }
    return len(set(left)), [fault for fault, is_kept in rules.items() if not is_kept]


def check(cases):
    """Each case has a name, the break's frame, a video, and what goes wrong as it plays."""
    if not find_chromium():
        skip("There's no Chromium.")
    has_failed = False
    with open_tab(os.environ["SITE"]) as tab:
        for name, cut, video, mishaps in cases:
            count, faults = faults_of(watch(tab, cut, video, mishaps), cut, video)
            print(f"{name}: {count} frames on the left, {'; '.join(faults) or 'ok'}", flush=True)
            has_failed |= bool(faults)
    sys.exit(has_failed)
