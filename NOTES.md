# Notes

## Open questions
- **Should the advice on `restore` in a draft change?** With nothing to restore there, but an earlier removal from the window, it says ``You have nothing to restore in this draft. `install` or `discard` it first.`` If a disk was removed and restored in that draft, only `discard` keeps the earlier removal. The reply stays, since the ticket settles the rest of `restore` as built.

## Rules that must always hold
1. No layer ever adds light.
2. Two crossed polarizers with nothing between them make a pane black, whatever else is in it.
3. Disks turn in whole steps, and a window that nobody touches repeats exactly.
4. A challenge is met only when its colors have appeared in order.
5. Every challenge that's posted can be met.
6. A change that I was told is made is never lost, and one that's refused changes nothing.
7. No pane has over eight layers, and a disk's number is never used again.
8. A challenge's number always stands for the same pane and colors, since only the number is saved.
9. Every player hears of changes in the order that they were made, their own included.
10. Until it's installed, nothing I do in a draft changes the window, the challenge or what anyone else sees.
11. After an install, its pane gives exactly the draft's light at every beat, and every other pane exactly the light it gave before.
12. An install happens whole or not at all, even in a race or a power cut, and without `anyway` never replaces a stack that differs from when the draft began.
13. At a hole, a disk is absent for every rule: light, traces, crossed polarizers and the eight layers.
14. If nothing else changed in between, `remove` and then `restore` leave every pane exactly the light that it had, at every beat.
15. A restore leaves every other disk as it is, in the same order.
16. `restore` never puts a disk back in the window once a later `remove` of mine is confirmed, there or in a draft that I installed.
17. A restart, with or without `--empty`, leaves the window just the disks that it was confirmed to have, even if that's none.
18. A newcomer never costs anyone their place.

## Other rules
- A disk's angle is where it stands at beat 0, whenever it was added, so two disks with one gear stay in step.
- A gear is up to 6 steps either way, once in 1 to 4 beats. A disk overlaps any rectangle of panes.
- `trace` takes a beat from 0 to 72057594037927936 (2^56), and any other is refused with that range. An angle is only refused with its range if it doesn't fit in 64 bits.
- If a command gives a setting twice, the last one counts.
- Sunlight is unpolarized, and the disks are perfect: a crystal absorbs nothing.
- A color is named by the shade that's shown. Under about 4% of sunlight in all three colors is black, and the half that one polarizer passes is still white.
- `film` goes by the colors' names, so a pane that's "always gray" may still brighten and dim.
- Anyone may change or remove any disk.
- Other colors may come between a challenge's, but one of its own that's out of turn starts it over.
- A challenge's colors can't be set by hand, since a change to its pane's disks starts it over. Cutting or filling a hole in another pane isn't such a change.
- Installing an unchanged draft in the challenge's pane starts it over if one of the pane's disks was a block, since its copy covers just that pane.
- The pane is judged once a beat, so a change that's undone within one beat doesn't start a challenge over, though `look` can show its color.
- Challenges never end and can't be skipped. They're the same on every server, are always in row 2 or 3, and grow from two colors to five.
- A restart keeps the disks and the challenge's number. It begins again at beat 0, with none of the challenge's colors seen.
- A new window's first disks, or that it has none, are saved before the server listens, so it doesn't start if that save fails. A window that an older build saved, and that has never had a disk, counts as new once more. An older build won't open a window that this one began with `--empty`.
- A challenge is announced as met only once that's saved. The gears wait for that save.
- Names are 1 to 20 letters and digits, in lower case. They're only labels, so two players may have the same one.
- Lines of news begin with `* `, and refusals with `Sorry: `. A player who falls over 200 lines of news behind is told that they missed some, and a slow watcher skips beats.
- A mistyped command keeps the connection open. A line of over 256 bytes closes it, as does one that begins an HTTP request, or not reading for a minute once output has backed up. Silence doesn't, even in the middle of a line. A last line with no newline is ignored.
- When the hall is full, a newcomer is turned away with no greeting. Anyone who has been greeted keeps their place, whether or not they have typed, and a place that someone leaves is free again. One Internet address may hold half of the places, and one on a private network all of them.
- One address may make 500 changes at once, and then 10 a second. Changes are saved one at a time, so a slow disk makes everyone's wait.
- If the disk fails or a shutdown runs out of time during a save, the player is told that the change may not have been saved, and nobody else is told of it.
- `install` compares the pane with how it was when the draft began, even for an empty draft, so a change that has since been undone doesn't stop it. Gears are compared as they were given, so `0/2` differs from `0`.
- An install that's refused because its pane has changed counts against the limit on changes, as any change that the window refuses does.
- After an install that may not have been saved, the player is told to install again, since `disks` would show their draft.
- A `remove` that may not have been saved isn't remembered, so `restore` still puts back the one before it.
- A restore that's refused because a pane is full counts against the limit on changes. One with nothing to restore doesn't.
- In a draft, `restore` works on the draft alone, and no disk crosses between a draft and the window. The last removal from the window is kept meanwhile, and can be restored after `discard`, or after installing a draft that had no successful `remove`.
