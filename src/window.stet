// The disks that are in the window, and the ways that players can change them.
import server/store
import ./beams { Beam }
import ./color { color_of }
import ./disks { Disk }
import ./panes { Pane }
import ./turning { Beat, cycle }

pub const max_layers = 8

// A disk in the window, with the number that players call it by. No number is used twice.
pub data Layer { id: Int, disk: Disk }

pub fn Layer.describe(self) -> Text { "#{@id} {@disk.describe()}" }

// The layers are in the order that light meets them. A pane's stack is those that cover it.
pub type Window { pub readonly layers: List<Layer> = [], next_id: Int = 1 }

pub Window is store.Row

pub type Refusal = pane_full(Pane)

pub fn Window.new() -> Window { Window {} }

pub fn Window.stack(self, pane: Pane) -> List<Layer> {
  @layers.filter(layer => layer.disk.area.covers(pane))
}

pub fn Window.disks_at(self, pane: Pane) -> List<Disk> { @stack(pane).map(layer => layer.disk) }

pub fn Window.light_at(self, pane: Pane, beat: Beat) -> Beam { beams.shine(@disks_at(pane), beat) }

pub proof fn crossed_polarizers_are_black(window: Window, pane: Pane, at: Size, beat: Beat) {
  require beams.has_crossed_pair(window.disks_at(pane), at, beat)

  claim window.light_at(pane, beat).is_dark()
  claim color_of(window.light_at(pane, beat)) == :black

  beams.crossed_polarizers_are_dark(window.disks_at(pane), at, beat)
}

pub proof fn an_untouched_window_repeats(window: Window, pane: Pane, beat: Beat, later: Beat) {
  require later == beat + cycle

  claim window.light_at(pane, later) == window.light_at(pane, beat)

  beams.light_repeats(window.disks_at(pane), beat, later)
}

// Adds a disk after all the others.
pub fn Window.add(edit self, disk: Disk) -> Layer {
  // A disk that's refused changes nothing.
  claim if fails { self == old self }

  for pane in panes.all {
    if disk.area.covers(pane) and @stack(pane).size >= max_layers { fail Refusal.pane_full(pane) }
  }

  layer = Layer { id: @next_id, disk }
  @layers.push(layer)
  @next_id += 1
  layer
}
