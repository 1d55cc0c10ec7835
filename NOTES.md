# Notes

## Open questions
- **When does an arrangement exceed the budget?** If only its overlays would, the driver sends those layers to the background and accepts it, since the user still gets the right picture. It's refused when the monitors' backgrounds alone are too much. The budget covers what the display chip reads, and not the caller's own drawing.
- **What is the chip?** SPEC.md gives no figures, so the caller describes one. The simulated chip's registers set the limits: eight overlays, which any monitor may use, and 64 blocks. A share is any set of blocks, and needn't be in one piece.
- **Who combines the background?** The caller does. The driver says which layers belong in it, and never touches a pixel.

## Rules that must always hold
1. Where two windows overlap, the upper one is always shown on top.
2. A queue share is made of whole blocks, and no two shares overlap or go past the memory, even during a changeover.
3. An arrangement that exceeds the bandwidth budget is refused without touching a register, and a changeover never exceeds the budget either.
4. No monitor runs out of pixels during a pause in memory service.
5. An overlay shows one layer on one monitor at a time, and only a layer that it can read and scale.
6. A changeover finishes, and each monitor goes straight from its old picture to its new one.
7. Testing an arrangement takes less than a frame, and changes nothing.
