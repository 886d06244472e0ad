# Notes

## Open questions
- **What may come between a challenge's colors?** The window goes round and round, so if anything could, every order would be met sooner or later. So other colors may come between, but one of the challenge's own that's out of turn starts it over.
- **Who may change a disk?** SPEC.md only says that anyone can add one. There are no accounts, so anyone may also change or remove any disk, or the window would fill up for good.

## Rules that must always hold
1. No layer ever adds light.
2. Two crossed polarizers with nothing between them make a pane black, whatever else is in it.
3. Disks turn in whole steps, and a window that nobody touches repeats exactly.
4. A challenge is met only when its colors have appeared in order.
5. Every challenge that's posted can be met.
6. A change that I was told is made is never lost, and one that's refused changes nothing.
