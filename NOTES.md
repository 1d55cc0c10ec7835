# Notes

## Rules that must always hold
1. Where two windows overlap, the upper one is always shown on top. If the caller draws the backgrounds as README.md says, and redraws them only when it says to, every pixel looks as if all the layers had been drawn in order.
2. A queue share is made of whole blocks, and no two shares overlap or go past the memory, even during a changeover.
3. An arrangement that exceeds the bandwidth budget is refused without touching a register, and a changeover never exceeds the budget either.
4. No monitor runs out of pixels during a pause in memory service, even while layers change sides.
5. An overlay shows one layer on one monitor at a time, and only a layer that it can read and scale.
6. A changeover finishes, and each monitor goes straight from its old picture to its new one. A change of side, or switching a background off or on, takes effect in the same frame as the rest.
7. Testing an arrangement of up to 1,000 layers takes less than a frame. Testing changes nothing and doesn't allocate, and its time is linear in the number of layers.
8. Only a solid layer ever goes beneath the background, and only on a chip that can show it there.
9. A monitor that's on has its background read unless a solid layer fills it. A background that's off takes no blocks and no bandwidth, and the chip doesn't read it.
10. With a new driver and no more than 64 layers to try, a layer that gets no overlay takes nothing from the others: marking it still changes no plan.
11. A commit that needs only what's idle, for monitors that are showing, never waits. It's written at once, even if an earlier commit is still waiting for another monitor.

## Other rules

### Which layers are lifted
- Each monitor's part of a layer is judged separately. A layer that spans two monitors needs an overlay on each, and may get one on just one of them.
- Cursors are tried first, and then the layers that change the most visible pixels a second. A tie goes to the upper layer, and then to the first monitor.
- Only the 64 highest-ranked layers are tried, which keeps the test within a frame. A layer counts once for each monitor that it's on, and not at all if no overlay can show it. A hidden layer counts, but isn't tried.
- A try lifts a solid layer alone, if the chip can show it beneath. Any other layer needs overlays for all that covers it, all that covers those, and so on, even past a solid layer that was lifted earlier. If they don't all fit, nothing changes.
- A game's second try, with every layer over it that isn't hidden, comes at the same rank as its first. Each of those layers brings along whatever it would if it were tried.
- A still window or a hidden layer only gets an overlay as part of another layer's try, unless it's a cursor that's kept through a trade. But a hidden layer still counts as covering those below it, for their tries and their sides.
- In a try, a background counts as off exactly if it would be off were that try to succeed, with no later layer lifted.
- Earlier commits only affect which layers are lifted if there's a trade. The plan then keeps for each monitor the overlays that it would have afterward, and needs those even if others are idle. A layer is offered only those kept for its own monitor, and lower-ranked layers are left out to clear the way. A cursor may also borrow an overlay that its monitor holds, and of several cursors, those whose monitors hold one that can show them go first.

### The queue and the budget
- On either side of the background, a stream's threshold is what it drains in the longest pause and one more microsecond. Its share is that, rounded up to whole blocks, and one block more. Spare blocks stay idle, so that most changes needn't wait for another monitor.
- A mode is refused unless its blank lines last for two of the longest pauses and two microseconds more.
- The budget covers what the display chip reads, and not the caller's own drawing.
- If there are several reasons to refuse, the budget is given first, then the queue, and then the first monitor with too little blanking.

### Committing
- A monitor that needs another's overlay, blocks or bandwidth switches after that one has. So a layer that takes its overlay to another monitor may be on neither for a frame or two.
- A monitor isn't written to unless its mode, its background, its lifted layers, their sides or its set of overlays changes.

### Limits
- A chip has at most eight overlays, which any monitor may use, and 64 blocks. A share is any set of blocks, and needn't be in one piece.
- Images aren't checked against memory. Any address is taken, and a yuyv image may have any width and be cut at any column.
