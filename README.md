# The Turning Filter Window

A shared window of crystal slips and geared polarizing filters, where adding a dark layer can make a black pane shine. It's a TCP server, and any line-by-line client can play.

Each of the 24 panes is a stack of turning disks, and one disk may overlap many panes. The server turns the gears once a second, follows red, green and blue light through each stack, and posts sequences of colors for everyone to achieve together.

## Running it

    stet build
    tmp/main --listen 127.0.0.1:9000

The window is saved in the folder `data`, or in the one that `--data` names. A new window has a few disks to start from, unless you pass `--empty`. There are no accounts, so anyone who can reach the port can change any disk.

## Playing

Connect with a client such as `nc 127.0.0.1 9000`. Pane c2 is black, because disks 1 and 2 are crossed polarizers. Put a third one between them:

    add polarizer c2 gear +1 before 2
    trace c2 at 3

```
c2 at beat 3, from the sun to your eye
                          red            green          blue          looks
sunlight                 100% mixed     100% mixed     100% mixed     white
#1 polarizer at 0         50% line 0     50% line 0     50% line 0    white
#17 polarizer at 45       25% line 45    25% line 45    25% line 45   gray
#2 polarizer at 90        13% line 90    13% line 90    13% line 90   gray
```

In a few seconds, that meets the first challenge. A crystal meets the second:

    add crystal 6 d2 gear +1 before 2
    color on
    watch

| Command | What it does |
|-|-|
| `look`, `watch`, `watch c2` | Shows the window now, or at each beat until you press Enter |
| `trace c2`, `trace c2 at 5` | Shows how bright each color is after each layer, and how it vibrates |
| `film c2` | Lists a pane's colors until they repeat, and says if they'll meet its challenge |
| `disks` | Lists the disks, in the order that light meets them |
| `add polarizer a2-b3`, `add crystal 6 c2` | Adds a disk. It may also have `angle 45`, `gear +1`, and `before 2` or `after 1` |
| `set 3 gear -1/2` | Changes a disk's `angle`, `gear`, `thickness` or `panes` |
| `move 3 before 2`, `remove 3` | Moves a disk in the order, or takes it out |
| `challenge`, `hint` | Shows the colors to achieve, or some disks that can do it |
| `color on`, `color off` | Paints the panes, on a terminal with 24-bit color |
| `name ann`, `help`, `quit` | |

Angles are in steps of 15 degrees. Gear `+2` turns a disk two steps at each beat, and `-1/3` turns it one step back every three beats. A crystal is from 1 to 12 thick, and a pane holds 8 layers.

A challenge's colors have to appear in order. Other colors may come between, but it starts over if one of its own comes out of turn, or if anyone changes the disks in its pane.

## What's proved

- No layer adds any red, green or blue light, even by rounding.
- Two crossed polarizers with nothing between them let no light at all through their pane, and its color is black, whatever else is in the stack.
- At each beat, a disk turns by its gear's whole steps or stays still, and an untouched window gives exactly the same light 288 beats later.
- The judge calls a challenge met only if the pane's present disks showed its colors in order, with none of them out of turn. The color whose turn it is always counts. The next challenge is posted only after the judge has said so. That the judge is shown each beat once is only tested.
- A change that the window refuses leaves it as it was.

**Checked at run time:** each challenge is played on a stack of disks that meets it, before it's posted.

**Only tested:** that the light follows real optics (against Jones calculus in floats), which disks cover a pane, the names of the other colors, that a challenge is always found, that commands do what they say, the text that players see, and that confirmed changes and met challenges survive crashes, full disks and races. A script runs the built server with every pane full and 300 watchers.
