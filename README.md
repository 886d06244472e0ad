# The Turning Filter Window

This is a game about light, which several people play together. They share one window of crystal slips and geared polarizing filters, where adding a dark layer can make a black pane shine. The program is a TCP server, and any line-by-line client can play.

Each of the window's 24 panes is a stack of turning filters, called disks, and one disk may overlap many panes. The server turns the gears once a second, which is one beat. It follows red, green and blue light through each stack, and posts challenges, which are sequences of colors for everyone to achieve together.

## Running it

Build the server, and start it:

    stet build
    tmp/main --listen 127.0.0.1:9000

There are no accounts, so anyone who can reach the port can change or remove any disk. Press Ctrl-C to stop the server.

The window is saved in the folder `data`, or in the one that `--data` names. **Stop the server before you copy a backup over its folder,** or the data can be damaged.

A new window has a few disks to start from, unless you pass `--empty`. That option changes nothing at a later start.

| Exit code | What it means |
|-|-|
| 0 | The server was asked to stop, and did. |
| 1 | It failed for a reason that isn't listed here, such as a port that's taken. |
| 2 | An option is unknown or wrong. |
| 3 | Another server is using the data folder. |
| 4 | The saved data is damaged. |
| Over 100 | It crashed, ran out of memory, or was stopped in the middle of a write. |

## Meeting the first challenge

Start a new server as above, and connect to it from another terminal, with a client such as `nc 127.0.0.1 9000`. The first challenge is to make pane c2 show black and then gray. It's black now, because disks 1 and 2 are crossed polarizers. Type these two lines, which put a turning polarizer between them, and follow the light through the pane:

    add polarizer c2 gear +1 before 2
    trace c2 at 3

The server replies:

```
You added #17 polarizer c2 angle 0 gear +1
c2 at beat 3, from the sun to your eye
                          red            green          blue          looks
sunlight                 100% mixed     100% mixed     100% mixed     white
#1 polarizer at 0         50% line 0     50% line 0     50% line 0    white
#17 polarizer at 45       25% line 45    25% line 45    25% line 45   gray
#2 polarizer at 90        13% line 90    13% line 90    13% line 90   gray
```

Within a few seconds, the pane has shown both colors, and everyone hears:

```
* Challenge 1 is met! c2 showed black > gray
* Challenge 2: make d2 show black > blue
```

A crystal meets the second challenge. These lines add one, and let you watch it in color:

    add crystal 6 d2 gear +1 before 2
    color on
    watch

## Playing

| Command | What it does |
|-|-|
| `look`, `watch`, `watch c2` | Shows the window now, or at each beat until you press Enter |
| `trace c2`, `trace c2 at 5` | Shows how bright each color is after each layer, and how it vibrates |
| `film c2` | Lists a pane's colors until they repeat, and says if they'll meet its challenge |
| `disks` | Lists the disks, in the order that light meets them |
| `add polarizer a2-b3`, `add crystal 6 c2` | Adds a disk. It may also have `angle 45`, `gear +1`, and `before 2` or `after 1` |
| `set 3 gear -1/2` | Changes a disk's `angle`, `gear`, `thickness` or `panes` |
| `move 3 before 2`, `remove 3` | Moves a disk in the order, or takes it out |
| `restore` | Puts back the disk that you last removed |
| `draft c2`, `draft c2 empty` | Opens a private draft of a pane, with copies of its disks or with none |
| `install`, `install anyway`, `discard` | Puts the draft in the window, or gives it up |
| `challenge`, `hint` | Shows the colors to achieve, or some disks that can do it |
| `color on`, `color off` | Paints the panes, on a terminal with 24-bit color |
| `name ann` | Sets what the others call you |
| `help`, `quit` | Lists the commands, or disconnects you |

Angles are in steps of 15 degrees. Gear `+2` turns a disk two steps at each beat, and `-1/3` turns it one step back every three beats. A crystal is from 1 to 12 thick, and a pane holds 8 layers.

A challenge's colors have to appear in order. Other colors may come between, but it starts over if one of its own comes out of turn, or if anyone changes the disks in its pane. A change that's undone within one beat doesn't start it over.

If the server's storage fails during a change, you may be told ``Sorry: That may not have been saved. Check with `disks`, and again if the server restarts.`` The server can't know whether that change reached the storage. While the storage stays broken, `disks` shows the window without it, and a restart may then find that it was made.

### Restoring a disk

`restore` puts back the disk that you last took out with `remove`, with the kind, thickness, panes, holes, angle and gear that it had, and with the next number. It goes just after the disk that it followed in `disks`, wherever that one is now. If that number is gone, it follows the one that was before that, and so on, or else goes first.

Your connection remembers only its last confirmed removal, until you restore it, disconnect, or install a draft in which you removed a disk. Other changes don't make it forget, and disks that an install takes away aren't remembered. A restore is saved, counted, announced and judged as an `add` is. One that's refused, or may not have been saved, can be tried again.

### Drafts

A draft lets you experiment on one pane without anyone else seeing it. This is another way to meet the first challenge:

    draft c2
    add polarizer c2 gear +1 before 2
    film c2
    install

While you draft, `add`, `set`, `move`, `remove`, `restore` and `disks` work on the draft, as do `trace`, `film` and `watch` of its pane, and their replies begin `Draft: `. Everything else still concerns the shared window. A draft numbers its own disks from 1, and each covers just its pane. Its changes aren't saved, announced, judged or counted against the limit on changes, and others' changes never alter it. You have one draft at most, and disconnecting loses it.

A draft remembers its own last removal, which ends with the draft. Once you've installed a draft in which you removed a disk, you have nothing to restore, even if you restored that disk within the draft. Otherwise, a disk that you removed from the window beforehand can be restored once the draft ends. Nothing is forgotten if you discard the draft, or if its install is refused or may not have been saved.

`install` makes the pane's stack exactly the draft's, in one change, and ends the draft. The drafted disks go last in the window, with fresh numbers. It's refused if the pane's kinds, thicknesses, angles, gears or order differ from when you began, and `install anyway` skips that check. An install that's refused, or may not have been saved, keeps the draft.

Installing different disks in the challenge's pane starts the challenge over. Installing in another pane never does.

### Holes

Installing cuts a hole in each disk that lay over the pane, so the other panes keep their light. A disk that's left over no pane is removed, and the others list their holes last:

    #1 polarizer a1-f4 angle 0 except f1 c2

At a hole, a disk is absent: it does nothing to the light, and isn't one of the pane's 8 layers. `set 1 panes a1-f4` gives the disk that whole block, without holes, if it fits. Other settings and `move` keep its holes.

## What's proved, and what's only tested

`stet prove --thorough` checks the proofs, and `stet test --thorough --scripts` runs the tests.

### Proved

**Light**
- No layer adds any red, green or blue light, and a crystal takes none away.
- A pane's stack is just the disks that lie over it with no hole there, in the window's order.
- Two crossed polarizers with nothing between them make their pane black.
- Disks turn in whole steps, and an untouched window gives exactly the same light 288 beats later.

**Changes**
- No pane has over eight layers, no two disks share a number, and no saved change reuses one.
- Adding, setting, moving, removing or restoring a disk does what was asked, and leaves the other disks as they were. The window only refuses one that names a missing disk, overfills a pane, moves a disk beside itself or gives a polarizer a thickness, and then nothing changes.
- Removing a disk and at once restoring it always fits, and gives every pane its old light.
- A change to the shared window is confirmed and announced only after the storage library says that it's saved. Nor does a command alter which of the window's disks you can restore, unless it's saved.
- A slow save holds back no earlier reply.

**Challenges**
- The judge passes a challenge exactly when it has seen its colors in order, with none out of turn.
- Until then, the judge sees the saved pane once a beat, and starts over if its disks have changed. No command can turn the gears or show it a color.
- A challenge is saved as met only if the judge passed it, and the next is posted only after that save.

**Drafts**
- While you draft, no command of yours but `install` saves or announces anything.
- A drafted disk covers just the draft's pane, and a refused change leaves the draft as it was.
- `install` ends the draft just if it's saved. It then forgets your earlier removal just if the draft recorded one of its own.

### Checked each time, as the server runs
- A challenge's colors are played on a stack of disks before it's posted.
- No save skips a challenge or goes back to one.
- A window that's loaded, or has a draft installed, has no pane of over eight layers. The proof of that limit relies on this check.

### Only tested
- The light follows real optics, its colors have the right names, and players are shown it correctly.
- A player's line leads to the right change, that change is what's saved, and `restore` is given the disk that they last removed.
- A confirmed change or a met challenge survives failures, races and power cuts. A shutdown truthfully answers each change that's under way, and an older data folder still loads.
- Everyone hears of changes in the order that they were made.
- The gears turn once a second. A challenge is always found, is the one that players are shown, and is announced once it's met. Its number keeps its meaning.
- Nothing in a draft changes what others see.
- An install is whole or not made, gives its pane exactly the draft's disks, and leaves the other panes as they were. Without `anyway`, it never replaces a stack that has changed.
- The built server copes with a full window and 300 players, and a full hall costs nobody their place.
