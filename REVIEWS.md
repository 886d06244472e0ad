# Reviews

## 2027-01-07, at ebc2285

One small bug turned up. None did in the light, the challenges, drafts, restores or saving.

### Bug: a full hall throws out a player who hasn't typed yet
- **Input:** Start the server under `ulimit -n 1024`, which gives the hall 704 places. Ann connects, reads the greeting, and sends nothing. Six seconds later, 704 others connect one by one, and each sends `look`.
- **Right answer:** The last of them is turned away, and ann stays. NOTES.md says "When the hall is full, a silent player keeps their place, and a newcomer is turned away."
- **What it did:** The last newcomer got in. Ann was sent `Sorry: The hall is full. Try again later.` and was disconnected.
- It's the same under `ulimit -n 200`, with 125 places. When none of 130 quick arrivals typed anything, all were greeted, and five were then thrown out within a second. Players who had sent a command always kept their places.
- Nothing saved is lost. This is one of the server library's ways of holding off callers, and is listed only because NOTES.md promises the opposite.

### For the owner to decide
Each of these was seen, and is as README.md or NOTES.md describes it.
- **Idle connections can shut everyone out.** 125 from one private address each sent one command, and every newcomer to a hall of 125 was turned away. Nothing ever drops them.
- **`restore` can put back an older disk than the one last removed.** After `remove 3`, `draft c2`, `remove 2` and `install`, it restores disk 3, and c2's polarizer is gone for good. This is the open question in NOTES.md.
- **A restore can cover a pane that was installed meanwhile.** Ann sends `remove 1`, bob installs one crystal in e3, and ann's `restore` puts her polarizer over it. The ticket asks for just the old holes.
- **The limit on changes can allow a `remove` and refuse its `restore`.** That happened after 520 pasted changes. The disk stays remembered, so a later try can put it back.
- **A stranger can remove disks under anyone's name.** A second `name ann` sent `remove 9` and `remove 10`. The real ann heard `* ann removed …`, and had nothing to restore.

### What was tried
On the built server:
- 28,800 random commands from three players, against a separate model of disks, holes, drafts, installs and restores. Every reply or refusal and every `disks` agreed, also after each of 60 kills and restarts.
- Removing and restoring each of 25 disks, some with holes, and comparing all 24 panes' traces at 42 beats.
- 2, 8 and 24 players pasting changes at once, 120 times in all. Everyone heard the same order.
- 40 resets of a connection and 40 kills of the server, during pasted removes and restores. No confirmed restore was lost, and none that was saved went unannounced to a connected player after a reset.
- Challenges 1 to 12, each built from its hint in a draft, and then installed and met. A kill and restart kept challenge 13.
- Capitals, CRLF, bad UTF-8, words of HTTP, extreme numbers, lines of 256 and 257 bytes, and a half-closed connection.
- A second server on one folder, a folder reached by a link, and each data file cut short, emptied or deleted. The server either had every disk or refused to start.

In simulation:
- A restore and a remove that wait for a very slow disk.
- A restore or a remove whose save fails, and then a kill, a shutdown or a power cut. `disks` showed the same before and after.

### What's called proved
Two slips, planted in a scratch copy, passed `stet prove`: `restore` forgetting its disk before the save is tried, and a change being confirmed though it was made to a copy of the window. README.md implied that the proofs rule those out, and said that a remove and a restore "always" succeed. The next commit corrects it.

## 2027-01-07, a second look, at 8429a0c

No new bug turned up. The code is the same as above, so the bug with a full hall is still open.

### For the owner to decide
Each of these was seen on the built server.
- **"Check with `disks`" can mislead while the disk stays broken.** The sync of `remove 1` was made to fail, and so was every write after it, as on a disk that turns read-only. The reply was ``Sorry: That may not have been saved. Check with `disks`.``, and `disks` still listed #1. After a restart #1 was gone, with nothing to restore. The warning is true, but the check doesn't settle it. When only syncs failed, `disks` was right.
- **Copying a backup over a running server's files can go unnoticed.** The steps were `remove 4`, `cp backup/* data/` and `remove 5` with no pause, and two more removals over 8 seconds. All were confirmed, and nothing was logged. The server stopped with code 0, and then refused to start, as its data was damaged (code 4). That happened 5 times in 5. With a pause of 5 ms or more after the copy, it refused the changes, logged why, and restarted from the backup, 25 times in 25. This takes an operator's mistake in the middle of a burst of changes. README.md doesn't say to stop the server first.
- **A player who reads promptly can still miss news.** When 300 players each sent one `set` at once, 99 got `* You missed some news.` It's NOTES.md's limit of 200 lines, which also runs while a player's own change waits its turn. Their own change counts as a line, so it begins at 201 players.
- **`--empty` isn't remembered until a disk is added.** A window that was started with it, and then restarted without it, got the 16 first disks. Passing `--empty` again didn't clear them.

### What was tried
All of it was on the built server, where the first review hadn't looked or had only simulated.
- 30,000 traces of 6,000 random stacks, against a separate model in Jones calculus. Every layer's percentages, kinds of vibration and slants agreed, and each trace's color was the one in `film`. Beats up to the largest that's accepted didn't overflow.
- Challenges 1 to 26 in real time, each built from its hint and chosen by `film`'s forecast. A watcher saw the colors that `film` gave, and each challenge was announced at the first beat that completed them.
- 45 cases of a failed write or sync during `remove`, `restore` or `install`, followed by a kill, a shutdown or a retry. No confirmed change was lost or doubled, and a restart showed the same disks.
- SIGTERM and Ctrl-C with 14 changes waiting for syncs of 0.3 and 6 seconds. Every player got a true answer.
- The data folder deleted, moved or swapped, and its log cut short or replaced, while in use. The server logged each, and refused changes. After a move or a cut, it confirmed one more change first.
- Folders written by the builds at 6c93f96, 45f17ec and 562bd4f, opened by this build and then by the old one again. Nothing was lost, and the two builds from before holes refused to open them. A handover by `STET_TAKE_OVER` kept the changes made while the new server waited.
- Five minutes of silence, also in the middle of a line, a watcher across beat 287, and a client that never reads.
- A full window with 20,000 installs, 90,000 commands on one connection, and 100 connections flooding `film`. Memory stayed under 7 MB through the first two. In the flood the gears kept time, and a change took at most 60 ms.
- The server's own output, sent back to it line by line, which changed no disk.
