# Reviews

## 2027-01-07, at ebc2285

One small bug turned up. None did in the light, the challenges, drafts, restores or saving.

### Bug: a full hall throws out a player who hasn't typed yet
- **Input:** Start the server under `ulimit -n 1024`, which gives the hall 704 places. Ann connects, reads the greeting, and sends nothing. Six seconds later, 704 others connect one by one, and each sends `look`.
- **Right answer:** The last of them is turned away, and ann stays. NOTES.md says "When the hall is full, a silent player keeps their place, and a newcomer is turned away."
- **What it did:** The last newcomer got in. Ann was sent `Sorry: The hall is full. Try again later.` and was disconnected.
- It's the same under `ulimit -n 200`, with 125 places. When none of 130 quick arrivals typed anything, all were greeted, and five were then thrown out within a second. Players who had sent a command always kept their places.
- Nothing saved is lost. This is one of the server library's ways of holding off callers, and is listed only because NOTES.md promises the opposite.

### For the owner to decide
Each of these was seen, and is as README.md or NOTES.md describes it.
- **Idle connections can shut everyone out.** 125 from one private address each sent one command, and every newcomer to a hall of 125 was turned away. Nothing ever drops them.
- **`restore` can put back an older disk than the one last removed.** After `remove 3`, `draft c2`, `remove 2` and `install`, it restores disk 3, and c2's polarizer is gone for good. This is the open question in NOTES.md.
- **A restore can cover a pane that was installed meanwhile.** Ann sends `remove 1`, bob installs one crystal in e3, and ann's `restore` puts her polarizer over it. The ticket asks for just the old holes.
- **The limit on changes can allow a `remove` and refuse its `restore`.** That happened after 520 pasted changes. The disk stays remembered, so a later try can put it back.
- **A stranger can remove disks under anyone's name.** A second `name ann` sent `remove 9` and `remove 10`. The real ann heard `* ann removed …`, and had nothing to restore.

### What was tried
On the built server:
- 28,800 random commands from three players, against a separate model of disks, holes, drafts, installs and restores. Every reply or refusal and every `disks` agreed, also after each of 60 kills and restarts.
- Removing and restoring each of 25 disks, some with holes, and comparing all 24 panes' traces at 42 beats.
- 2, 8 and 24 players pasting changes at once, 120 times in all. Everyone heard the same order.
- 40 resets of a connection and 40 kills of the server, during pasted removes and restores. No confirmed restore was lost, and none that was saved went unannounced to a connected player after a reset.
- Challenges 1 to 12, each built from its hint in a draft, and then installed and met. A kill and restart kept challenge 13.
- Capitals, CRLF, bad UTF-8, words of HTTP, extreme numbers, lines of 256 and 257 bytes, and a half-closed connection.
- A second server on one folder, a folder reached by a link, and each data file cut short, emptied or deleted. The server either had every disk or refused to start.

In simulation:
- A restore and a remove that wait for a very slow disk.
- A restore or a remove whose save fails, and then a kill, a shutdown or a power cut. `disks` showed the same before and after.

### What's called proved
Two slips, planted in a scratch copy, passed `stet prove`: `restore` forgetting its disk before the save is tried, and a change being confirmed though it was made to a copy of the window. README.md implied that the proofs rule those out, and said that a remove and a restore "always" succeed. The next commit corrects it.
