#!/usr/bin/env -S python3 -B
"""The left monitor plays its five seconds through, and stops on the last frame before the break."""
from support.playing import HD, SMALL, check

check([
    ("a small, silent video", 7500, SMALL, {}),
    ("1080p, nine seconds after a keyframe", 7600, HD, {}),
])
