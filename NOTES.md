# Notes

## Open questions
There are none.

## Rules that must always hold
1. No layer ever adds light.
2. Two crossed polarizers with nothing between them make a pane black, whatever else is in it.
3. Disks turn in whole steps, and a window that nobody touches repeats exactly.
4. No pane has over eight layers, and a disk's number is never used again.
5. At a hole, a disk is absent for every rule: light, traces, crossed polarizers and the eight layers.
6. Every challenge that's posted can be met, and is met only when its colors have appeared in order.
7. A challenge's number always stands for the same pane and colors, since only the number is saved.
8. A change that I was told is made is never lost, and one that's refused changes nothing. A restart, with or without `--empty`, leaves the window just the disks that it was confirmed to have, even if that's none.
9. Every player hears of changes in the order that they were made, their own included.
10. Until it's installed, nothing I do in a draft changes the window, the challenge or what anyone else sees.
11. After an install, its pane gives exactly the draft's light at every beat, and every other pane exactly the light it gave before.
12. An install happens whole or not at all, even in a race or a power cut, and without `anyway` never replaces a stack that differs from when the draft began.
13. A restore leaves every other disk as it is, in the same order. If nothing else has changed since the `remove`, every pane has exactly its old light again, at every beat.
14. `restore` never puts a disk back in the window once a later `remove` of mine is confirmed, there or in a draft that I installed.
15. A newcomer never costs anyone their place, whether or not they have typed anything.

## Other rules

### Disks and light
- A disk's angle is where it stands at beat 0, whenever it was added, so two disks with one gear stay in step.
- A gear is up to 6 steps either way, once in 1 to 4 beats.
- If a command gives a setting twice, the last one counts.
- `trace` takes a beat from 0 to 72057594037927936 (2^56), and any other is refused with that range. An angle is only refused with its range if it doesn't fit in 64 bits.
- Sunlight is unpolarized. A color is named by the shade that's shown: under about 4% of sunlight in all three colors is black, and the half that one polarizer passes is still white.
- `film` goes by the colors' names, so a pane that's "always gray" may still brighten and dim.

### Challenges
- Challenges never end and can't be skipped. They're the same on every server, are always in row 2 or 3, and grow from two colors to five.
- The pane is judged once a beat, so `look` can show a color that the judge never sees.
- Cutting or filling a hole in another pane doesn't start a challenge over. Installing an unchanged draft in its own pane does if one of the disks there was a block, since its copy covers just that pane.
- A challenge is announced as met only once that's saved. The gears wait for that save.

### Drafts and restoring
- `install` compares the pane with how it was when the draft began, even for an empty draft, so a change that has since been undone doesn't stop it. Gears are compared as they were given, so `0/2` differs from `0`.
- No disk is restored from a draft to the window, or the other way. With nothing to restore in their draft, a player who has a removal from the window is told to `install` or `discard` first, even when only `discard` would keep that removal.

### Saving
- One address may make 500 changes at once, and then 10 a second. A change counts even if the window refuses it, as for a full pane or one that has changed under a draft. A `restore` with nothing to restore doesn't.
- Changes are saved one at a time, so slow storage makes everyone's wait.
- A save is also in doubt if a shutdown runs out of time during it. Nobody else is told of a change that's in doubt. After such an install, the player is told to install again, since `disks` would show their draft.
- A restart begins again at beat 0, with the same challenge and none of its colors seen.
- A new window's first disks, or that it has none, are saved before the server listens, so it doesn't start if that save fails.
- A window that an older build saved, and that has never had a disk, counts as new once more. An older build won't open a window that this one began with `--empty`.

### Connections
- Names are 1 to 20 letters and digits, in lower case. They're only labels, so two players may have the same one. A player with no name is called by their order of arrival, as in `guest2`.
- Lines of news begin with `* `, and refusals with `Sorry: `. A player who falls over 200 lines of news behind is told that they missed some, and a slow watcher skips beats.
- A mistyped command keeps the connection open, and so does silence, even in the middle of a line. A line of over 256 bytes closes it, as does one that begins an HTTP request, or not reading for a minute once output has backed up. A last line with no newline is ignored.
- When the hall is full, a newcomer is turned away with no greeting, until someone leaves. One Internet address may hold half of the places, and one on a private network all of them.
