# Reviews

## 2027-01-09, at fd4fc00

I read the code, and drove the built page in Chromium. I tried odd, repeated and cut-short lists and
EDLs, a new rate and start, the preview, the cue sheet and cue points, two tabs, full storage, and
replacing an episode and getting it back. Four hours with 6,552 subtitles opened in a second. Of
about 6,000 generated episodes with four plans and twelve breaks, none took 2.5 seconds to search.
I didn't try a video.

### Bug: breaks that keep the rules are swapped between plans

README.md says that "breaks stay put while they keep the rules", and *How it works* that they stay
"unless the spacing moves them". Each case starts from the sample as it first opens, where Plus
breaks at 00:11:28:02 and 00:25:05:17. None gives a notice.

1. **Press *Add a heavier plan*.**
   - *Right:* the three old plans keep their breaks, and Plan 4 gets one more. Nothing about them
     has changed, and there's room: with Plus's two pinned first, that's just what happens.
   - *Seen:* Plus loses both, and breaks at 00:17:55:08 and 00:34:06:03. Its cue points go from
     `688,1506` to `1075,2046`. Removing Plan 4 doesn't bring them back, though Undo does.
2. **Set Standard's shortest act to 7:00.**
   - *Right:* only 00:11:28:02 has to move. With it at 00:10:22:01, the other six stay in their
     plans, as the page shows if 00:07:21:22 and 00:17:55:08 are pinned first.
   - *Seen:* it moves to 00:14:24:01, and Standard also loses 00:17:55:08 and gains 00:07:21:22.

No break ends up in speech or a scene. But a plan's viewers get breaks other than those that the
editor had previewed for it.

### Known gaps, for the owner to decide

README.md gives each of these, and I saw each happen. Unless it says otherwise, the episode is 10:00
at 25 fps, with one break and acts of 3:20 to 6:40.

- **The page's own breaks can have no cue points file.** I generated twenty talky 44-minute episodes
  at 23.976 fps, with 95% of their pauses under a second, and the sample's plans. Five were refused
  until a break is moved, and three more had a cue point that wasn't the nearest second. The ticket
  expects the nearest second, and a file whenever the spacing is possible.
- **At 23.976 fps, the default, a second that only touches a line counts as inside it.** With the
  dialogue `3:00 5:00 A` and `5:01 7:00 B`, there's no file. The page says that 300 and 301 are both
  inside something, though neither is inside a line as it was pasted. At 25 fps it's `Free: 300`.
  With just `4:55 5:00 A` and a shot change at `300`, a break 8 ms after 300 gets `Free: 301`.
- **A cue point can break an act's limit, with no word of that.** With a length of `600.48`, acts of
  5:00 to 5:01, a shot change at `300.48` and the dialogue `4:55 5:00.2 A`, the file is `Free: 301`.
  That leaves a last act of 4:59.48.
- **A row can be lost with no mark, and a break then cuts it.** With a shot change at 5:00, the break
  is there for each of `110 119 Hello 298 302 Bye`, `1.1 298 302 Bye` and `NOTE 4:58 5:02 Hi`.
- **So it can when a list is set to count the wrong way.** With a start of 00:00:10:00, the row
  `00:05:08:00 00:05:12:00 Hi` in the master's timecode, and the lists left counting from the first
  frame, a shot change at `00:05:00:00` gets the break, at the master's 00:05:10:00.
- **One press can replace the editor's work.** *Open the sample* doesn't ask first, and after a
  reload Undo can't bring her episode back.

The owner has already accepted the wrong-way list, whole numbers among words, and not keeping a
replaced episode.

## 2027-01-09, at babb8d2

I looked where the review above didn't, with the built page in Chromium on four cores. Its findings
still stand, since no code has changed. Unless a case says otherwise, the episode is 10:00 at 25 fps,
with one break and acts of 3:20 to 6:40.

- **Videos.** I made H.264 MP4s with each frame's number in its picture, from 180p to 2160p, with
  and without sound. At rest, the monitors show the right frames at 23.976, 25 and 29.97 fps. Both
  bugs below are in playing them.
- **The hands.** I tried keys with a dialog or a menu open, half-typed fields, drags onto other
  breaks and off the lane, and a phone's width. In 1,800 random drags, keys and edits, no break broke
  a rule, the page gave no error, and reloading moved nothing.
- **The search.** Of 4,000 attempts to pin, with four plans and twelve breaks, none took a second.
  In 75 generated episodes, every break was on a scored pause.
- **Other text.** SBV, SSA, TTML and comma-separated dialogue are marked, and not misread. Plan names
  that look like formulas are safe in the cue sheet.

### Bug 1: Play stutters through the seconds before a break, with an ordinary HD video

Give the episode a shot change at `5:02`. Choose a 1080p video at 8 Mb/s with a keyframe every 250
frames, which is x264's default, and press Play.

- *Right:* the five seconds before the break play through, with their sound, as README.md says. A
  short wait before they start would do no harm. With the break at `5:06`, where they start just
  after a keyframe, the same file shows 123 of their 125 frames.
- *Seen:* the left monitor freezes and jumps six times in the first four seconds, and shows 38 of the
  125 frames. That was so on both tries. At `5:03` it shows 69. A 2160p file at 25 Mb/s, with the
  break at `5:00`, shows about 10, and never gets going. The seconds after the break play properly.

So she can't judge the lead-in to such a break, which is what the preview is for. Which breaks it
happens to will depend on the file and the machine. Mine decoded in software.

### Bug 2: with a silent video, Play shows frames from after the break before the ads

Give the episode a shot change at `5:00`, choose a small video with no sound track, and press Play.

- *Right:* the left monitor stops on frame 7499, the last before the break.
- *Seen:* in eight plays of eight, it ran on to 7500 or 7501, and then jumped back. So the next shot
  flashes up before the ads, just as it would if the break were a frame or two late. An editor who
  trusted that would nudge a good break off its cut. With a sound track, it didn't happen in eight
  plays, though the left monitor then got no further than 7498 in three of them.

Neither bug touches the exports.

### Gaps, for the owner to decide

I saw each of these. README.md gives the first three, at least in part.

- **A fraction changes what a typed scene's time means.** In a 1:30:00 episode that starts at
  01:00:00:00, with acts of 1:00 to 90:00 and a shot change at `5:30`, protect `1:05:00.5` to
  `1:06:00.5`. That protects 02:05:00:12 to 02:06:00:13, and the break stays at 01:05:30:00, inside
  what she meant. Only the scene's fields and its lane show it. Without the `.5`, those times are
  the master's, as they are with it in a list that counts from the master's timecode.
- **The suggested length drops an episode's last frames at 23.976 fps, the default.** Type `44:00`,
  as the field suggests, with a start of 01:00:00:00 and an EDL whose picture runs to 01:44:00:00.
  The dialog says "0 picture events left out", but the playlist ends at frame 63,296, and not
  63,359, so 63 frames never play. The top bar's 00:43:57:09 is the only sign.
- **A break can go mid-sentence when there's a pause to be had.** With the dialogue `3:00 3:30 A`,
  `3:32 5:00 The killer is` and `5:00 7:00 the butler`, the break is at 5:00, with no quiet on either
  side and a score of 15. The scored pause at 3:31 has 24 and keeps the limits. README.md says that a
  break goes between the scored pauses "if the spacing needs it to", and here it doesn't.
- **Holding a nudge key uses up Undo.** It keeps 200 steps, and each frame is one. Press *Open the
  sample* over your own episode, and hold `.` for 205 frames, which is about seven seconds. Undo
  then can't bring the episode back, though README.md names only a reload and another tab as limits.
- **A video that doesn't match the episode is shown with no notice.** With a two-minute file and the
  break at 5:00, both monitors show the file's last frame, labeled 00:04:59:24 and 00:05:00:00.
