# Reviews

## 2027-01-08, at 3fd46d9
I found three bugs, all in which layers get which overlays. None gives a wrong picture, a shared block, a broken budget or a dry queue.

I tried these from a separate program that imports the package:
- About 20 million random desktops with games and films, each committed after the one before. I compared each with a new driver's plan, and looked for lost overlays and needless writes. Every one had the new driver's layers by its second commit.
- About 13,000 commits at random moments to the simulated chip, with real modes, mixed refresh rates, mirrored monitors, and games that were scaled or overhung. It reported no fault.
- Up to 100,000 layers, with and without ties. `check` took 0.3 ms for 1,000 and 11 ms for 100,000. The project's own worst case took 4 ms for 1,000.
- The demo, and a release of README.md's first example. Both work.

The cases below use the sample chip and three `ultra_hd_60` monitors at x = 0, 3840 and 7680. Layers are listed from the bottom. Unless it says otherwise, a layer is argb8888, isn't scaled and isn't solid. The cursor is 64x64.

### Bug 1. A game that fits loses its overlay to a layer that gets none
Input, to a new driver:
1. Game A: solid, 3840x2160 at (0, 0), `moving(30)`.
2. A ticker over it: 2560x200 at (0, 1900), `moving(30)`.
3. Game B: solid, 3840x2160 at (3840, 0), `moving(60)`.
4. A still menu over B: 800x600 at (4000, 100).

**Right answer:** A and the ticker are lifted, and monitor 0's background is off, for a drain of 7,510 out of 8,000. B can't be lifted, because of its menu, so it takes nothing from A. That's the plan if B is still, or if B and the menu are left out. The ticket, README.md and NOTES.md all say that a solid layer that fills a monitor is lifted if it fits without that background.

**What it did:** only the ticker is lifted, and all three backgrounds are read. Three overlays are idle, and the caller copies 33 MB for each of A's frames. Committing it again changes nothing. This does follow NOTES.md's line on which monitor loses its saving first, so that line is in question too.

It also happens with only one full-screen layer:
1. A film: solid, 1920x1080 yuyv, stretched to 3840x2160 at (0, 0), `moving(24)`.
2. A caption over it: 200x100 at (100, 700), `moving(60)`.
3. A window: solid, 2560x2000 at (3840, 0), `moving(60)`.
4. A video: 1920x1080 yuyv at (7680, 0), `moving(60)`.
5. The cursor, at (700, 400).

Without the video, the other four are lifted and monitor 0's background is off. With it, neither the video nor the film is lifted, though the film outranks the video and overlay 3 is idle.

### Bug 2. A plan that avoids a trade drops the cursor, and lifts every lower-ranked layer
Input: commit this, and advance until it's showing.
1. A film: solid, 3840x2160 yuyv at (0, 0), `moving(30)`.
2. A window: 3840x2000 at (3840, 0), `moving(24)`.
3. A video: 640x360 yuyv at (7680, 0), `moving(30)`.
4. The cursor, at (700, 400).

Then move the window to (0, 0) and the cursor to (4540, 400), and check.

**Right answer:** the cursor has an overlay. NOTES.md says that cursors get overlays first, and that a plan avoids a trade by leaving "some lower-ranked layers" in the background. There is such a plan: if the window is marked still in the second arrangement, the driver lifts the cursor, the film and the video, and leaves out only the window.

**What it did:** the film, the window and the video are lifted, and `overlay_of(1, 3)` is none. So the caller has to draw the cursor in monitor 1's background. It gets its overlay back at the next check and commit.

### Bug 3. A monitor is rewritten when only a layer on another monitor has changed
Input: commit this, and advance until it's showing.
1. A film: solid, 1920x1080 yuyv, stretched to 3840x2160 at (0, 0), `moving(24)`.
2. A small window: 200x100 at (4040, 700), `moving(24)`.
3. A large window over that: 3840x2000 at (3840, 0), `moving(60)`.
4. The cursor, at (700, 400).

Then change only the film's motion, to `moving(60)`, and check and commit.

**Right answer:** no register is written. Monitor 1 keeps its mode, its background, its lifted layers, their sides and its set of overlays, so NOTES.md says that it isn't written to.

**What it did:** the two windows swap overlays 1 and 3, with 16 writes and an update of monitor 1. It's rare, and came up three times in the random desktops.

### For the owner to decide
These follow NOTES.md, but could hurt a user. I saw each one.
- **Anything still over a game costs it its overlay.** One still pixel is enough, although three overlays are idle. With `can_show_beneath` off, the same chip lifts both. This is the open question in NOTES.md.
- **So can lower-ranked layers on other monitors.** Take a 4K game at `moving(60)`, with the cursor and a 200x100 frame counter at `moving(1)` over it. With one 640x360 video on another monitor, all four are lifted. With a second such video, both videos, the counter and the cursor are lifted, and the game isn't. It ranks far above all but the cursor. Should what covers a game be tried at the game's rank?
- **The cursor can vanish as it crosses to another monitor.** With all four overlays in use, it was on neither monitor for 16.7 ms.
- **Hidden layers use up the 64 tries.** With 64 videos behind one solid window, a smaller video in plain view gets none of the four idle overlays.
- **Two mistakes of a caller's aren't caught.** A 33 MB image at address 0xffffffff is put on an overlay. A second `Driver` on a chip that wasn't reset gives out blocks that are in use.
