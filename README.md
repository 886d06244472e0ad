# The Turning Filter Window

A shared window of crystal slips and geared polarizing filters, where adding a dark layer can make a black pane shine. It's a TCP server, and any line-by-line client can play.

Each of the 24 panes is a stack of turning disks, and one disk may overlap many panes. The server turns the gears once a second, follows red, green and blue light through each stack, and posts sequences of colors for everyone to achieve together.

## Running it

    stet build
    tmp/main --listen 127.0.0.1:9000

The window is saved in the folder `data`, or in the one that `--data` names. A new window has a few disks to start from, unless you pass `--empty`. That's settled once, when the window is new, and at a later start `--empty` or its absence changes nothing. There are no accounts, so anyone who can reach the port can change any disk.

## Playing

Connect with a client such as `nc 127.0.0.1 9000`. Pane c2 is black, because disks 1 and 2 are crossed polarizers. Put a third one between them:

    add polarizer c2 gear +1 before 2
    trace c2 at 3

```
c2 at beat 3, from the sun to your eye
                          red            green          blue          looks
sunlight                 100% mixed     100% mixed     100% mixed     white
#1 polarizer at 0         50% line 0     50% line 0     50% line 0    white
#17 polarizer at 45       25% line 45    25% line 45    25% line 45   gray
#2 polarizer at 90        13% line 90    13% line 90    13% line 90   gray
```

In a few seconds, that meets the first challenge. A crystal meets the second:

    add crystal 6 d2 gear +1 before 2
    color on
    watch

| Command | What it does |
|-|-|
| `look`, `watch`, `watch c2` | Shows the window now, or at each beat until you press Enter |
| `trace c2`, `trace c2 at 5` | Shows how bright each color is after each layer, and how it vibrates |
| `film c2` | Lists a pane's colors until they repeat, and says if they'll meet its challenge |
| `disks` | Lists the disks, in the order that light meets them |
| `add polarizer a2-b3`, `add crystal 6 c2` | Adds a disk. It may also have `angle 45`, `gear +1`, and `before 2` or `after 1` |
| `set 3 gear -1/2` | Changes a disk's `angle`, `gear`, `thickness` or `panes` |
| `move 3 before 2`, `remove 3` | Moves a disk in the order, or takes it out |
| `restore` | Puts back the disk that you last removed |
| `draft c2`, `draft c2 empty` | Opens a private draft of a pane, with copies of its disks or with none |
| `install`, `install anyway`, `discard` | Puts the draft in the window, or gives it up |
| `challenge`, `hint` | Shows the colors to achieve, or some disks that can do it |
| `color on`, `color off` | Paints the panes, on a terminal with 24-bit color |
| `name ann`, `help`, `quit` | |

Angles are in steps of 15 degrees. Gear `+2` turns a disk two steps at each beat, and `-1/3` turns it one step back every three beats. A crystal is from 1 to 12 thick, and a pane holds 8 layers.

A challenge's colors have to appear in order. Other colors may come between, but it starts over if one of its own comes out of turn, or if anyone changes the disks in its pane. A change that's undone within one beat doesn't start it over.

If the server's storage fails during a change, you may be told ``Sorry: That may not have been saved. Check with `disks`, and again if the server restarts.`` The server can't know whether that change reached the storage. While the storage stays broken, `disks` shows the window without it, and a restart may then find that it was made.

### Restoring a disk

`restore` puts back the disk that you last took out with `remove`, with the kind, thickness, panes, holes, angle and gear that it had, and with the next number. It goes just after the disk that it followed in `disks`, wherever that one is now. If that number is gone, it follows the one that was before that, and so on, or else goes first.

Your connection remembers only its last confirmed removal, until you restore it, disconnect, or install a draft in which you removed a disk. Other changes don't make it forget, and disks that an install takes away aren't remembered. A restore is saved, counted, announced and judged as an `add` is. One that's refused, or may not have been saved, can be tried again.

### Drafts

A draft lets you experiment on one pane without anyone else seeing it. This is another way to meet the first challenge:

    draft c2
    add polarizer c2 gear +1 before 2
    film c2
    install

While you draft, `add`, `set`, `move`, `remove`, `restore` and `disks` work on the draft, as do `trace`, `film` and `watch` of its pane, and their replies begin `Draft: `. Everything else still concerns the shared window. A draft numbers its own disks from 1, and each covers just its pane. Its changes aren't saved, announced, judged or counted against the limit on changes, and others' changes never alter it. You have one draft at most, and disconnecting loses it.

A draft remembers its own last removal, which ends with the draft. Once you've installed a draft in which you removed a disk, you have nothing to restore, even if you restored that disk within the draft. Otherwise, a disk that you removed from the window beforehand can be restored once the draft ends. Nothing is forgotten if you discard the draft, or if its install is refused or may not have been saved.

`install` makes the pane's stack exactly the draft's, in one change, and ends the draft. The drafted disks go last in the window, with fresh numbers. It's refused if the pane's kinds, thicknesses, angles, gears or order differ from when you began, and `install anyway` skips that check. An install that's refused, or may not have been saved, keeps the draft.

Installing different disks in the challenge's pane starts the challenge over. Installing in another pane never does.

### Holes

Installing cuts a hole in each disk that lay over the pane, so the other panes keep their light. A disk that's left over no pane is removed, and the others list their holes last:

    #1 polarizer a1-f4 angle 0 except f1 c2

At a hole, a disk is absent: it does nothing to the light, and isn't one of the pane's 8 layers. `set 1 panes a1-f4` gives the disk that whole block, without holes, if it fits. Other settings and `move` keep its holes.

## What's proved

**Light**
- No layer adds any red, green or blue light, even by rounding, and less light never has a brighter shade. A crystal takes none away.
- A pane's stack is just the disks that lie over it and have no hole there, in the window's order.
- Two crossed polarizers with nothing between them in a pane let no light at all through it, and its color is black. That holds whatever else is in the stack, and whatever comes between them on other panes.
- At each beat, a disk turns by its gear's whole steps or stays still, and an untouched window gives exactly the same light 288 beats later.

These stop at the light, its shade and the name "black". Polarizers that were too dark would keep them too, so how much light a polarizer passes, and what players are shown, are only tested.

**Changes**
- No pane has over eight layers, and no two disks have the same number. No saved change gives out a removed disk's number again.
- Adding, setting, moving or removing a disk does what was asked to that disk, and leaves the others as they were, in the same order.
- A restore adds the removed disk as it was, holes included, with the next number. It goes just after the nearest disk that was before it and is still there, or else first. Every other disk stays as it is, in the same order.
- The window's rules only refuse an `add`, `set`, `move` or `remove` if it names a disk that isn't there, overfills a pane, moves a disk beside itself or gives a polarizer a thickness. They only refuse a restore if it overfills a pane. Either refusal leaves the window as it was.
- Removing a disk and restoring it, with no change in between, always fits, and leaves every pane exactly the light that it had, at every beat.
- A save that's refused or fails doesn't itself alter which disk a player can restore. That the rest of the command leaves it alone too is only tested.
- A change is confirmed and announced only after a save has succeeded.

Any change to the shared window, even a restore, can still be refused by the limit on changes or by a failed save. The proofs trust the storage library when it says that a save succeeded. It's only tested that a player's line leads to the right change, that this change is what's saved, and that `restore` is given the disk that they last removed. So is that changes are made one at a time, and that every player hears of them in that order.

**Challenges**
- The judge calls a challenge met exactly when it has seen the challenge's colors in order, with none of them out of turn. Other colors may come between. Until then, it forgets what it has seen if the pane's disks differ from one beat to the next.
- The gears move on one beat at a time, and no pane's light jumps when the count goes from 287 back to 0.
- Until the challenge is met, the judge sees its pane in the saved window once at each beat. No command can turn the gears or show the judge a color.
- A challenge is saved as met only when the judge has passed it. The next in the series is posted only after that save, with no colors seen.
- The server starts with the saved challenge, and with no colors seen.

These say when a challenge may be passed. It's only tested that the judge's challenge is the one that players are shown, that a met challenge is then saved and announced, and that the gears turn once a second.

**Drafts**
- While a player has a draft, none of their commands but `install` saves or announces a change.
- Each drafted disk covers just the draft's pane, and a refused change leaves the draft as it was.
- An install that's refused because its pane has changed leaves the window as it was.
- `install` ends the draft if its save succeeds, and otherwise keeps it as it was.
- A saved install of a draft that has recorded a removal leaves its player nothing to restore, and any other install leaves them what they had. No later change to a draft erases that record. That each successful `remove` makes it, and nothing else does, is only tested.

What an install does to the panes, which numbers it gives out, and when it's refused, are only tested.

**Replies**
- All that has been written to a player is sent before their next command runs, so a slow save holds back no earlier reply.

**Checked at run time**
- Before a challenge is posted, it's played on a stack of up to eight disks over its pane. It's proved that no challenge skips that check, and that the check passes only if the colors come in order within two cycles from beat 0.
- Each save is checked not to skip a challenge or go back to one.
- Each install is checked to leave no pane over eight layers, which is how it keeps that rule.
- Each new challenge is checked to follow one that's met.
- A window that's read from disk is checked for its eight layers and its disks' numbers.

**Only tested,** besides what's named above:
- The light follows real optics, against Jones calculus in floats, and the other colors have the right names.
- A challenge is always found, and its recipe meets it from any beat. The first 300 challenges, and a few later ones, are pinned, so an edit can't change what their saved numbers mean unnoticed.
- A confirmed `add`, `set`, `move` or `remove` survives failures and a power cut, also when six players act at once. So do a met challenge and the retired disk numbers.
- A confirmed `restore` survives failures and a power cut, and trying again after a failure makes no second copy. When players race to remove a disk, only the one who did can restore it.
- Nothing done in a draft changes the window, the challenge or what others see.
- An install gives its pane exactly the draft's disks, and leaves every other pane's as they were.
- An install is whole or not made at all, through races, failures and a power cut, and without `anyway` doesn't replace a stack that has changed.
- A shutdown answers each change that's under way, truthfully.
- A restart keeps the window's disks, even if that's none, with or without `--empty`.
- A data folder in the first saved layout still loads.
- A script runs the built server with every pane full and 300 watchers, who then all draft one pane. A hundred of them race to install it.
- Another script fills the hall. Everyone in it keeps their place, whatever they have typed, and a newcomer only gets one that someone has left.
