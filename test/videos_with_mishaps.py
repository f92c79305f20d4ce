#!/usr/bin/env -S python3 -B
"""However the page and the video get out of step, neither monitor shows the break's other side."""
from support.playing import SMALL, check

check([
    ("with sound", 7500, {**SMALL, "hasSound": True}, {}),
    ("slow to start", 7530, SMALL, {"slowMs": 700}),
    ("a busy page at the break", 7530, SMALL, {"busyAt": 7520, "busyMs": 800}),
    ("a video that ends before the break", 7530, {**SMALL, "to": 7480}, {}),
])
