# Notes

## Open questions
- **What may come between a challenge's colors?** The window goes round and round, so if anything could, every order would be met sooner or later. So other colors may come between, but one of the challenge's own that's out of turn starts it over.
- **Who may change a disk?** SPEC.md only says that anyone can add one. There are no accounts, so anyone may also change or remove any disk, or the window would fill up for good.
- **May a challenge's colors be set by hand?** They can't be now, since any change to the pane's disks starts it over. So a still polarizer that turns a black c2 gray doesn't meet "black > gray". If it did, no challenge would need gears.
- **Should a change that's undone within one beat start a challenge over?** It doesn't now, though `look` can show its color. The alternative is to judge the pane at each change too.
- **Should the gears turn while a met challenge is being saved?** They wait now, so a disk that hangs then stops the window. Otherwise they'd turn, with the old challenge still posted.
- **Who gives way when the hall is full?** Nobody now: a silent player keeps their place, and a newcomer is turned away. One Internet address may hold half of the places, and one on a private network all of them. The alternatives are a lower limit for each address, or dropping silent players.

## Rules that must always hold
1. No layer ever adds light.
2. Two crossed polarizers with nothing between them make a pane black, whatever else is in it.
3. Disks turn in whole steps, and a window that nobody touches repeats exactly.
4. A challenge is met only when its colors have appeared in order.
5. Every challenge that's posted can be met.
6. A change that I was told is made is never lost, and one that's refused changes nothing.
7. No pane has over eight layers, and a disk's number is never used again.
8. A challenge's number always stands for the same pane and colors, since only the number is saved.
9. Every player hears of changes in the order that they were made, their own included.

## Other rules
- A disk's angle is where it stands at beat 0, whenever it was added, so two disks with one gear stay in step.
- A gear is up to 6 steps either way, once in 1 to 4 beats. A disk overlaps any rectangle of panes.
- If a command gives a setting twice, the last one counts.
- Sunlight is unpolarized, and the disks are perfect: a crystal absorbs nothing.
- A color is named by the shade that's shown. Under about 4% of sunlight in all three colors is black, and the half that one polarizer passes is still white.
- `film` goes by the colors' names, so a pane that's "always gray" may still brighten and dim.
- The pane is judged once a beat, so a change that's undone within one beat isn't seen.
- Challenges never end and can't be skipped. They're the same on every server, are always in row 2 or 3, and grow from two colors to five.
- A restart keeps the disks and the challenge's number. It begins again at beat 0, with none of the challenge's colors seen.
- A challenge is announced as met only once that's saved. The gears wait for that save.
- Names are 1 to 20 letters and digits, in lower case. They're only labels, so two players may have the same one.
- Lines of news begin with `* `, and refusals with `Sorry: `. A player who falls over 200 lines of news behind is told that they missed some, and a slow watcher skips beats.
- A mistyped command keeps the connection open. A line of over 256 bytes closes it, as does one that begins an HTTP request, or not reading for a minute once output has backed up. Silence doesn't, even in the middle of a line. A last line with no newline is ignored.
- One address may make 500 changes at once, and then 10 a second. Changes are saved one at a time, so a slow disk makes everyone's wait.
- If the disk fails or a shutdown runs out of time during a save, the player is told that the change may not have been saved, and nobody else is told of it.
