// The disks that are in the window, and the ways that players can change them.
import server/store
import ./disks { Disk }
import ./panes { Pane }

pub const max_layers = 8

// A disk in the window, with the number that players call it by. No number is used twice.
pub data Layer { id: Int, disk: Disk }

// The layers are in the order that light meets them. A pane's stack is those that cover it.
pub type Window { pub readonly layers: List<Layer> = [], next_id: Int = 1 }

pub Window is store.Row

pub type Refusal = pane_full(Pane)

pub fn Window.new() -> Window { Window {} }

pub fn Window.stack(self, pane: Pane) -> List<Layer> {
  @layers.filter(layer => layer.disk.area.covers(pane))
}

// Adds a disk after all the others.
pub fn Window.add(edit self, disk: Disk) -> Layer {
  // A disk that's refused changes nothing.
  claim if fails { self == old self }

  for pane in panes.all {
    if disk.area.covers(pane) and @stack(pane).size >= max_layers { fail Refusal.pane_full(pane) }
  }

  layer = Layer { id: @next_id, disk }
  @layers.push(layer)
  @next_id += 1
  layer
}
