# Reviews

## 2027-01-09, at fd4fc00

I read the code, and drove the built page in Chromium. I tried odd, repeated and cut-short lists and
EDLs, a new rate and start, the preview, the cue sheet and cue points, two tabs, full storage, and
replacing an episode and getting it back. Four hours with 6,552 subtitles opened in a second. Of
about 6,000 generated episodes with four plans and twelve breaks, none took 2.5 seconds to search.
I didn't try a video.

### Bug: breaks that keep the rules are swapped between plans

README.md says that "breaks stay put while they keep the rules", and *How it works* that they stay
"unless the spacing moves them". Each case starts from the sample as it first opens, where Plus
breaks at 00:11:28:02 and 00:25:05:17. None gives a notice.

1. **Press *Add a heavier plan*.**
   - *Right:* the three old plans keep their breaks, and Plan 4 gets one more. Nothing about them
     has changed, and there's room: with Plus's two pinned first, that's just what happens.
   - *Seen:* Plus loses both, and breaks at 00:17:55:08 and 00:34:06:03. Its cue points go from
     `688,1506` to `1075,2046`. Removing Plan 4 doesn't bring them back, though Undo does.
2. **Set Standard's shortest act to 7:00.**
   - *Right:* only 00:11:28:02 has to move. With it at 00:10:22:01, the other six stay in their
     plans, as the page shows if 00:07:21:22 and 00:17:55:08 are pinned first.
   - *Seen:* it moves to 00:14:24:01, and Standard also loses 00:17:55:08 and gains 00:07:21:22.

No break ends up in speech or a scene. But a plan's viewers get breaks other than those that the
editor had previewed for it.

### Known gaps, for the owner to decide

README.md gives each of these, and I saw each happen. Unless it says otherwise, the episode is 10:00
at 25 fps, with one break and acts of 3:20 to 6:40.

- **The page's own breaks can have no cue points file.** I generated twenty talky 44-minute episodes
  at 23.976 fps, with 95% of their pauses under a second, and the sample's plans. Five were refused
  until a break is moved, and three more had a cue point that wasn't the nearest second. The ticket
  expects the nearest second, and a file whenever the spacing is possible.
- **At 23.976 fps, the default, a second that only touches a line counts as inside it.** With the
  dialogue `3:00 5:00 A` and `5:01 7:00 B`, there's no file. The page says that 300 and 301 are both
  inside something, though neither is inside a line as it was pasted. At 25 fps it's `Free: 300`.
  With just `4:55 5:00 A` and a shot change at `300`, a break 8 ms after 300 gets `Free: 301`.
- **A cue point can break an act's limit, with no word of that.** With a length of `600.48`, acts of
  5:00 to 5:01, a shot change at `300.48` and the dialogue `4:55 5:00.2 A`, the file is `Free: 301`.
  That leaves a last act of 4:59.48.
- **A row can be lost with no mark, and a break then cuts it.** With a shot change at 5:00, the break
  is there for each of `110 119 Hello 298 302 Bye`, `1.1 298 302 Bye` and `NOTE 4:58 5:02 Hi`.
- **So it can when a list is set to count the wrong way.** With a start of 00:00:10:00, the row
  `00:05:08:00 00:05:12:00 Hi` in the master's timecode, and the lists left counting from the first
  frame, a shot change at `00:05:00:00` gets the break, at the master's 00:05:10:00.
- **One press can replace the editor's work.** *Open the sample* doesn't ask first, and after a
  reload Undo can't bring her episode back.

The owner has already accepted the wrong-way list, whole numbers among words, and not keeping a
replaced episode.
