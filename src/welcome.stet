// What a newcomer finds: a few words of help, and a window that's already turning.
import ./protocol
import ./window { Window }

pub const greeting: Str = """
  The Turning Filter Window
  Everyone here shares one window, whose panes are stacks of turning disks.
  Try `color on` and `watch`, then `challenge`. `help` lists the commands.


  """

pub const help: Str = """
  Looking
    look                    the window now
    watch [PANE]            the window or one pane at each beat, until Enter
    trace PANE [at BEAT]    the light after each of a pane's layers
    film PANE               a pane's colors until they repeat
    disks                   every disk, in the order that light meets them
    color on | off          paint the panes, if your terminal has 24-bit color
  Building
    add polarizer PANES [angle A] [gear G] [before ID | after ID]
    add crystal THICKNESS PANES [angle A] [gear G] [before ID | after ID]
    set ID [angle A] [gear G] [thickness T] [panes PANES]
    move ID before ID       or after ID
    remove ID
    restore                 put back the disk that you last removed
  Drafting
    draft PANE [empty]      build on a private copy of a pane, or on an empty one
    install [anyway]        make the pane's stack the draft's, in one change
    discard                 give up the draft
  Playing
    challenge               the colors to achieve
    hint                    some disks that can do it
    name NAME               what the others call you
    quit
  PANES is one pane, such as c2, or a block that one disk overlaps, such as a2-c3.
  A polarizer passes the light that vibrates along its angle. A crystal, from 1 to
  12 thick, alters the vibration of red, green and blue differently, which shows
  only between polarizers. An angle is where a disk stands at beat 0, in steps of
  15 degrees. Gear +2 turns it two steps a beat, and -1/3 one back every 3 beats.
  A restored disk has its old settings, holes and place, and a new number. Only
  your last removal is remembered, until you restore it or disconnect. Installing
  a draft in which you removed a disk forgets it too, even if you restored that
  disk in the draft.
  While you draft, add, set, move, remove, restore and disks work on the draft, as
  do trace, film and watch of its pane. If the pane has changed since you began,
  only `install anyway` replaces it. Installing cuts a hole in each disk that lay
  over the pane, shown as "except c2". A disk is absent at its holes, until
  `set ID panes PANES` makes it whole.
  For a start, try: add polarizer c2 gear +1 before 2

  """

// The first two disks black out the panes of the first two challenges. The top row is a range of
// crystals behind one turning polarizer, and in the bottom row it's a crystal that turns.
const first_disks = """
  polarizer a1-f4
  polarizer c2-d2 angle 90
  crystal 4 a1 angle 45
  crystal 5 b1 angle 45
  crystal 6 c1 angle 45
  crystal 7 d1 angle 45
  crystal 8 e1 angle 45
  crystal 9 f1 angle 45
  polarizer a1-f1 angle 90 gear +1
  crystal 12 a4-f4 angle 45 gear +1/2
  crystal 4 a4-b4 gear -1
  crystal 6 c4-d4 gear -1
  crystal 9 e4-f4 gear -1
  crystal 2 b4-e4 angle 30
  polarizer a4-c4 angle 90
  polarizer d4-f4
  """

pub const first_window: Window = build_first_window()

fn build_first_window() -> Window {
  var built = Window()
  for words in first_disks.lines() {
    _ = {
      :add(disk, place) = protocol.parse("add {words}") else panic("that isn't a disk")
      built.add(disk, place)
    } catch _ {
      panic("the first disks have to be valid and to fit")
    }
  }

  built
}
