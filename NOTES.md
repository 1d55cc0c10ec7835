# Notes

## Open questions
None.

## Rules that must always hold
1. Where two windows overlap, the upper one is always shown on top. If the caller draws the backgrounds as the plan says, leaving out hidden layers, every pixel looks as if all the layers had been drawn in order.
2. A queue share is made of whole blocks, and no two shares overlap or go past the memory, even during a changeover.
3. An arrangement that exceeds the bandwidth budget is refused without touching a register, and a changeover never exceeds the budget either.
4. No monitor runs out of pixels during a pause in memory service, even while layers change sides.
5. An overlay shows one layer on one monitor at a time, and only a layer that it can read and scale.
6. A changeover finishes, and each monitor goes straight from its old picture to its new one.
7. Testing an arrangement of up to 1,000 layers takes less than a frame. Testing changes nothing and doesn't allocate, and its time is linear in the number of layers.
8. Only a solid layer ever goes beneath the background, and only on a chip that can show it there.
9. A background that's off takes no blocks and no bandwidth, and the chip doesn't read it.
10. A monitor that's on, and that no solid layer fills, always has its background read.
11. With a new driver and no more than 64 layers to try, a layer that gets no overlay takes nothing from the others: marking it still changes no plan.
12. A caller who redraws only when README.md says always gets the right picture.
13. A commit that needs only what's idle, for monitors that are showing, never waits. It's written at once, even if an earlier commit is still waiting for another monitor.

## Other rules
- The monitors share one desktop. A layer that spans two needs an overlay on each, and may get one on just one of them. Each monitor's part of a layer is judged separately.
- Cursors get overlays first, and then the layers that change the most visible pixels a second. A tie goes to the upper layer, and then to the first monitor.
- On a chip that can show overlays beneath the background, a solid layer that's tried needs only its own overlay. Nothing is lifted for its sake, unless it fills its monitor.
- Any other layer that's tried needs overlays for all that covers it, all that covers those, and so on, even past a solid layer that was lifted earlier. If they don't all fit, nothing changes.
- Once the layers are chosen, a lifted layer is above the background if everything that covers it is lifted and above, and otherwise it's beneath. A hidden layer counts as covering it. That goes for a plan that avoids a trade too.
- An overlay costs the same blocks and bandwidth on either side, and has the same limits.
- On any chip, a layer is hidden on a monitor if it has a part there, and all of that part lies within one solid layer higher in the stack. Several that only cover it together don't hide it.
- A layer fills a monitor if it has every pixel of it, even if it's scaled or overhangs. Several that only fill it together don't count.
- On any chip, a monitor's background is off exactly when a solid layer on an overlay fills the monitor, and every other layer there is lifted or hidden. It's then not among the monitor's streams.
- Whenever a layer is tried, a background counts as off exactly if it would be off were that try to succeed, with no later layer lifted.
- A solid layer that fills its monitor is tried first as any solid layer is. If it doesn't fit so, it's tried at the same rank together with every layer over it that isn't hidden, still or moving. Each of those brings along whatever it would if it were tried. If they don't all fit, nothing changes.
- A still window or a hidden layer only gets an overlay as part of another layer's try, unless it's a cursor that's kept through a trade.
- A layer that's tried is offered every overlay that can show it. In a plan that avoids a trade, it's offered just those of them that are kept for its own monitor, and not those that no monitor keeps. A cursor is also offered those that its monitor holds, if it needs one.
- In a plan that avoids a trade, a cursor that a new driver would lift is lifted too, if it fits on an overlay that its monitor holds, unless that would keep something from getting its overlay at the next check and commit. Of several cursors, those whose monitors hold such an overlay go first.
- Only the 64 highest-ranked layers are tried, which keeps the test within a frame. A layer counts once for each monitor that it's on, and not at all if no overlay can show it. A hidden layer counts, but isn't tried. There's no limit on the number of layers.
- A stream's threshold is what it drains in the longest pause and one more microsecond. Its share is that, rounded up to whole blocks, and one block more. Spare blocks stay idle, so that most changes needn't wait for another monitor.
- A mode is refused unless its blank lines last for two of the longest pauses and two microseconds more.
- If only its overlays would exceed the budget, an arrangement is accepted with those layers in the background. The budget covers what the display chip reads, and not the caller's own drawing.
- A refusal counts the background of every monitor that's on, even one that a plan would switch off.
- If there are several reasons to refuse, the budget is given first, then the queue, and then the first monitor with too little blanking.
- Blocks, overlays and bandwidth are idle if no monitor may still be using them, as far as the driver knows at the check, and no commit that's waiting has been promised them. A plan that avoids a trade needs the overlays that are kept for its monitors, even if others are idle.
- A monitor that needs another's overlay, blocks or bandwidth switches after that one has. So a layer that takes its overlay to another monitor may be on neither for a frame or two.
- Which layers get overlays doesn't depend on earlier commits, except that two monitors never trade in one changeover. If each would need what the other holds, the plan leaves some lower-ranked layers in the background and clears the way for them. They get their overlays when the arrangement is next checked and committed.
- A monitor isn't written to unless its mode, its background, its lifted layers, their sides or its set of overlays changes. A change of side, or switching a background off or on, takes effect in the same frame as the rest of its commit.
- A chip has at most eight overlays, which any monitor may use, and 64 blocks. A share is any set of blocks, and needn't be in one piece.
- Images aren't checked against memory. Any address is taken, and a yuyv image may have any width and be cut at any column.
