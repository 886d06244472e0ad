// The disks that are in the window, and the ways that players can change them.
import server/store
import ./beams { Beam }
import ./color { color_of }
import ./disks { Disk, Setting }
import ./panes { Pane }
import ./turning { Beat, cycle }

pub const max_layers = 8

// A disk in the window, with the number that players call it by. No number is used twice.
pub data Layer { id: Int, disk: Disk }

pub fn Layer.describe(self) -> Text { "#{@id} {@disk.describe()}" }

// The layers are in the order that light meets them. A pane's stack is those that cover it.
pub type Window { pub readonly layers: List<Layer> = [], next_id: Int = 1 }

pub Window is store.Row

// Where a disk goes on the light's way, beside the disk with some id or after all of them.
pub type Place = before(Int) | after(Int) | last

pub type Refusal = pane_full(Pane) | no_such_disk(Int) | beside_itself | not_a_crystal

pub fn Window.new() -> Window { Window {} }

// Whether no disk has ever been added.
pub fn Window.is_new(self) -> Bool { @next_id == 1 }

pub fn Window.stack(self, pane: Pane) -> List<Layer> {
  @layers.filter(layer => layer.disk.area.covers(pane))
}

pub fn Window.disks_at(self, pane: Pane) -> List<Disk> { @stack(pane).map(layer => layer.disk) }

pub fn Window.light_at(self, pane: Pane, beat: Beat) -> Beam { beams.shine(@disks_at(pane), beat) }

pub proof fn crossed_polarizers_are_black(window: Window, pane: Pane, at: Size, beat: Beat) {
  require beams.has_crossed_pair(window.disks_at(pane), at, beat)

  claim window.light_at(pane, beat).is_dark()
  claim color_of(window.light_at(pane, beat)) == :black

  beams.crossed_polarizers_are_dark(window.disks_at(pane), at, beat)
}

pub proof fn an_untouched_window_repeats(window: Window, pane: Pane, beat: Beat, later: Beat) {
  require later == beat + cycle

  claim window.light_at(pane, later) == window.light_at(pane, beat)

  beams.light_repeats(window.disks_at(pane), beat, later)
}

// ## Changes
// Each returns the layer that it changed, and one that's refused changes nothing.

pub fn Window.add(edit self, disk: Disk, place: Place = :last) -> Layer {
  claim if fails { self == old self }

  layer = Layer { id: @next_id, disk }
  @rearrange(inserted(@layers, layer, place))
  @next_id += 1
  layer
}

pub fn Window.adjust(edit self, id: Int, settings: [Setting]) -> Layer {
  claim if fails { self == old self }

  at = position(@layers, id)
  var layers = @layers
  for setting in settings {
    layers[at].disk = layers[at].disk.adjusted(setting) else fail Refusal.not_a_crystal
  }

  @rearrange(layers)
  @layers[at]
}

pub fn Window.move(edit self, id: Int, place: Place) -> Layer {
  claim if fails { self == old self }

  var others = @layers
  layer = others.remove(position(@layers, id))
  if place == :before(id) or place == :after(id) { fail Refusal.beside_itself }
  @rearrange(inserted(others, layer, place))
  layer
}

pub fn Window.remove(edit self, id: Int) -> Layer {
  claim if fails { self == old self }

  @layers.remove(position(@layers, id))
}

fn Window.rearrange(edit self, take layers: List<Layer>) {
  for pane in panes.all {
    count = layers.count(layer => layer.disk.area.covers(pane))
    if count > max_layers { fail Refusal.pane_full(pane) }
  }

  @layers = layers
}

fn position(layers: [Layer], id: Int) -> Size {
  layers.find_where(layer => layer.id == id) else fail Refusal.no_such_disk(id)
}

fn inserted(take layers: List<Layer>, layer: Layer, place: Place) -> List<Layer> {
  at = match place {
    :before(id) => position(layers, id)
    :after(id) => position(layers, id) + 1
    :last => layers.size
  }

  layers.insert(at, layer)
  layers
}
