# Notes

## Open questions
- **When does an arrangement exceed the budget?** If only its overlays would, the driver sends those layers to the background and accepts it, since the user still gets the right picture. It's refused when the monitors' backgrounds alone are too much. The budget covers what the display chip reads, and not the caller's own drawing.
- **What is the chip?** SPEC.md gives no figures, so the caller describes one. The simulated chip's registers set the limits: eight overlays, which any monitor may use, and 64 blocks. A share is any set of blocks, and needn't be in one piece.
- **Who combines the background?** The caller does. The driver says which layers belong in it, and never touches a pixel.
- **May a slow monitor hold up a fast one?** `commit` is busy for all three while any monitor is two changes behind. A caller that changes a 60 Hz monitor at every frame of a 144 Hz one loses over half of its commits. The alternative is for a commit to replace the change that's waiting, but then some committed pictures would never be shown, and it would be harder to tell which images are free.
- **Does the driver have to take over a chip that's running?** It assumes a reset. Started after a boot screen or another driver, it can leave stale values in the registers, and give out blocks that are still in use. The alternative is to switch every monitor off and clear the registers first, which blanks the screens.
- **How many layers have to be tested within a frame?** Any number is accepted, so the worst arrangements overrun a 60 Hz frame from about 15,000 layers, and a 144 Hz one from about 6,000. The alternative is to refuse those, or to lift only their top layers.
- **Should the driver check images against memory?** It takes any address, even if the image would run past 4 GiB, and a yuyv image may have any width and be cut at any column. A real chip may need a refusal for those.

## Rules that must always hold
1. Where two windows overlap, the upper one is always shown on top.
2. A queue share is made of whole blocks, and no two shares overlap or go past the memory, even during a changeover.
3. An arrangement that exceeds the bandwidth budget is refused without touching a register, and a changeover never exceeds the budget either.
4. No monitor runs out of pixels during a pause in memory service.
5. An overlay shows one layer on one monitor at a time, and only a layer that it can read and scale.
6. A changeover finishes, and each monitor goes straight from its old picture to its new one.
7. Testing an arrangement takes less than a frame, and changes nothing.

## Other rules
- The monitors share one desktop. A layer that spans two needs an overlay on each, and may get one on just one of them.
- Cursors get overlays first, and then the layers that change the most visible pixels a second. A tie goes to the upper layer, and then to the first monitor.
- A layer only gets an overlay if all that covers it can have one too. That's the only way that a still window gets one.
- Only the 64 highest-ranked layers are tried, which keeps the test within a frame. A layer counts once for each monitor that it's on, and not at all if no overlay can show it. There's no limit on the number of layers.
- A stream's threshold is what it drains in the longest pause and one more microsecond. Its share is that, rounded up to whole blocks, and one block more. Spare blocks stay idle, so that most changes needn't wait for another monitor.
- A mode is refused unless its blank lines last for two of the longest pauses and two microseconds more.
- If there are several reasons to refuse, the budget is given first, then the queue, and then the first monitor with too little blanking.
- A monitor that needs another's overlay, blocks or bandwidth switches after that one has. So a layer that takes its overlay to another monitor may be on neither for a frame or two.
- Which layers get overlays doesn't depend on earlier commits, except that two monitors never trade in one changeover. If each would need what the other holds, the plan leaves some lower-ranked layers in the background and clears the way for them. They get their overlays when the arrangement is next checked and committed.
- A monitor isn't written to unless its mode, its background, its lifted layers or its set of overlays changes.
