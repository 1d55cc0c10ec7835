# Reviews
Bugs 1 to 4 have since been fixed, and the owner has settled the other points. README.md and NOTES.md say what holds now.

## 2027-01-08, at 3fd46d9
I found three bugs, all in which layers get which overlays. None gives a wrong picture, a shared block, a broken budget or a dry queue.

I tried these from a separate program that imports the package:
- About 20 million random desktops with games and films, each committed after the one before. I compared each with a new driver's plan, and looked for lost overlays and needless writes. Every one had the new driver's layers by its second commit.
- About 13,000 commits at random moments to the simulated chip, with real modes, mixed refresh rates, mirrored monitors, and games that were scaled or overhung. It reported no fault.
- Up to 100,000 layers, with and without ties. `check` took 0.3 ms for 1,000 and 11 ms for 100,000. The project's own worst case took 4 ms for 1,000.
- The demo, and a release of README.md's first example. Both work.

The cases below use the sample chip and three `ultra_hd_60` monitors at x = 0, 3840 and 7680. Layers are listed from the bottom. Unless it says otherwise, a layer is argb8888, isn't scaled and isn't solid. The cursor is 64x64.

### Bug 1. A game that fits loses its overlay to a layer that gets none
Input, to a new driver:
1. Game A: solid, 3840x2160 at (0, 0), `moving(30)`.
2. A ticker over it: 2560x200 at (0, 1900), `moving(30)`.
3. Game B: solid, 3840x2160 at (3840, 0), `moving(60)`.
4. A still menu over B: 800x600 at (4000, 100).

**Right answer:** A and the ticker are lifted, and monitor 0's background is off, for a drain of 7,510 out of 8,000. B can't be lifted, because of its menu, so it takes nothing from A. That's the plan if B is still, or if B and the menu are left out. The ticket, README.md and NOTES.md all say that a solid layer that fills a monitor is lifted if it fits without that background.

**What it did:** only the ticker is lifted, and all three backgrounds are read. Three overlays are idle, and the caller copies 33 MB for each of A's frames. Committing it again changes nothing. This does follow NOTES.md's line on which monitor loses its saving first, so that line is in question too.

It also happens with only one full-screen layer:
1. A film: solid, 1920x1080 yuyv, stretched to 3840x2160 at (0, 0), `moving(24)`.
2. A caption over it: 200x100 at (100, 700), `moving(60)`.
3. A window: solid, 2560x2000 at (3840, 0), `moving(60)`.
4. A video: 1920x1080 yuyv at (7680, 0), `moving(60)`.
5. The cursor, at (700, 400).

Without the video, the other four are lifted and monitor 0's background is off. With it, neither the video nor the film is lifted, though the film outranks the video and overlay 3 is idle.

### Bug 2. A plan that avoids a trade drops the cursor, and lifts every lower-ranked layer
Input: commit this, and advance until it's showing.
1. A film: solid, 3840x2160 yuyv at (0, 0), `moving(30)`.
2. A window: 3840x2000 at (3840, 0), `moving(24)`.
3. A video: 640x360 yuyv at (7680, 0), `moving(30)`.
4. The cursor, at (700, 400).

Then move the window to (0, 0) and the cursor to (4540, 400), and check.

**Right answer:** the cursor has an overlay. NOTES.md says that cursors get overlays first, and that a plan avoids a trade by leaving "some lower-ranked layers" in the background. There is such a plan: if the window is marked still in the second arrangement, the driver lifts the cursor, the film and the video, and leaves out only the window.

**What it did:** the film, the window and the video are lifted, and `overlay_of(1, 3)` is none. So the caller has to draw the cursor in monitor 1's background. It gets its overlay back at the next check and commit.

### Bug 3. A monitor is rewritten when only a layer on another monitor has changed
Input: commit this, and advance until it's showing.
1. A film: solid, 1920x1080 yuyv, stretched to 3840x2160 at (0, 0), `moving(24)`.
2. A small window: 200x100 at (4040, 700), `moving(24)`.
3. A large window over that: 3840x2000 at (3840, 0), `moving(60)`.
4. The cursor, at (700, 400).

Then change only the film's motion, to `moving(60)`, and check and commit.

**Right answer:** no register is written. Monitor 1 keeps its mode, its background, its lifted layers, their sides and its set of overlays, so NOTES.md says that it isn't written to.

**What it did:** the two windows swap overlays 1 and 3, with 16 writes and an update of monitor 1. It's rare, and came up three times in the random desktops.

### For the owner to decide
These follow NOTES.md, but could hurt a user. I saw each one.
- **Anything still over a game costs it its overlay.** One still pixel is enough, although three overlays are idle. With `can_show_beneath` off, the same chip lifts both. This is the open question in NOTES.md.
- **So can lower-ranked layers on other monitors.** Take a 4K game at `moving(60)`, with the cursor and a 200x100 frame counter at `moving(1)` over it. With one 640x360 video on another monitor, all four are lifted. With a second such video, both videos, the counter and the cursor are lifted, and the game isn't. It ranks far above all but the cursor. Should what covers a game be tried at the game's rank?
- **The cursor can vanish as it crosses to another monitor.** With all four overlays in use, it was on neither monitor for 16.7 ms.
- **Hidden layers use up the 64 tries.** With 64 videos behind one solid window, a smaller video in plain view gets none of the four idle overlays.
- **Two mistakes of a caller's aren't caught.** A 33 MB image at address 0xffffffff is put on an overlay. A second `Driver` on a chip that wasn't reset gives out blocks that are in use.

## 2027-01-08, at bf6c1e9
I found one more bug, a needless wait between monitors. It gives no wrong picture, shared block, broken budget or dry queue. The code hasn't changed since the review above, so its three bugs are still open.

I looked at other chips, at monitors that change, and at commits made during a changeover, from a separate program that imports the package:
- About 32,000 commits to 1,000 random simulated chips, with up to eight overlays, tight queues and either setting of `can_show_beneath`. Monitors were switched off and on, swapped, mirrored and given other modes, often during a changeover. There was no fault. Whenever I let a changeover run, it finished within four rounds, and the sampled pixels blended the plan's images.
- About 4 million small edits to desktops, on the sample chip and on random ones. The second commit always had a new driver's layers, a third wrote nothing, and moving the cursor down a pixel wrote two registers for each monitor that had it on an overlay.
- 200,000 sets of junk values in the simulated chip's registers. It never panicked.
- README.md's advice on mixed refresh rates, and on when to redraw.

The cases below use the sample chip and the same conventions as above.

### Bug 4. A fast monitor waits for a slow one, although all that it needs is idle
Input: monitor 0 is `full_hd_60` at x = 0, monitor 1 is `quad_hd_144` at x = 1920, and monitor 2 is off. The cursor is on top, at (2500, 900).
1. Commit the cursor and a video on monitor 0: 1280x720 yuyv at (100, 100), `moving(24)`. Advance until both monitors are showing, and run for 1 ms.
2. Close the video, commit, run for 1 ms and advance. That's monitor 0's only change, and it was showing when it was made.
3. Open a window on monitor 1: 800x600 at (2000, 100), `moving(144)`. Commit.
4. Keep advancing. After 8 ms, move the cursor 10 pixels, and check and commit.

**Right answer:** monitor 1 shows the window at its next frame, 4.9 ms after step 3, and step 4 succeeds. The window needs five blocks and overlay 1. That overlay and 43 blocks are idle, even counting the video's as taken, and so is over half of the budget. README.md says that "a fast monitor doesn't wait for a slow one that's changed only when it's showing", and NOTES.md only has a monitor wait if it needs what another holds. If steps 2 and 3 are one commit, it does take 4.9 ms.

**What it did:** step 3 gave monitor 1 a block that monitor 0 was still using, and wrote nothing for 14.7 ms. Step 4 failed with `busy`, so the cursor froze too. The window showed after 18.8 ms, two frames late. If monitor 0 is a 24 Hz television (1920x1080, totals of 2750x1125, 74,250 kHz), nothing is written for 39.7 ms, and the window shows after 46.6 ms, six frames late.

It happens with overlays too. If step 3 opens a 1280x720 yuyv video instead, that gets overlay 2, which monitor 0 is still using, although overlay 3 is idle.

### For the owner to decide
I saw each of these, on three `ultra_hd_60` monitors unless it says otherwise.
- **Nothing tells a caller that a plan needs a second commit.** A plan that avoids a trade has no mark, and README.md doesn't say to commit again. Ordinary use gets there. Commit the cursor at (700, 400), then at (8400, 1400), and then add a solid full-screen game at `moving(60)` on monitor 1. Now open a 1920x1080 yuyv video at `moving(30)`, shrunk to 1280x720 at (7780, 100). It gets no overlay until the same arrangement is committed again. In other trades, a full-screen game on a monitor whose layers hadn't changed lost its overlay for one commit, so its whole background had to be drawn.
- **The cursor can cost a film its overlay, and get none itself.** Give the chip a budget of 6,150, so that the three backgrounds only just fit. A solid 3840x2160 yuyv film at (0, 0) is lifted while the cursor is on another monitor. With the cursor at (700, 400), nothing is lifted, although both would drain only 5,155 in all. With `can_show_beneath` off, both are. This follows NOTES.md, and is like its open question, but here nothing over the film is still.
- **README.md's list of what calls for a redraw leaves out restacking.** On one `full_hd_60` monitor, take a solid 1280x720 film at (100, 100), `moving(30)`, then a still, solid 400x300 window at (50, 50), and then a still 880x60 caption at (300, 700). Raise the film over the window. It's still beneath, nothing has moved, nothing was hidden, and the streams are the same. But the background's pixel at (200, 200) has to change from the window's color to transparent. A caller that redraws only for the reasons listed goes on showing the window on top.
