// The disks that are in the window, and the ways that players can change them. The terms that the
// claims use, and the longer proofs, are in window_proofs.stet.
import server/store
import ./beams { Beam }
import ./color { color_of }
import ./disks { Disk, Setting }
import ./light
import ./panes { Pane }
import ./turning { Beat, cycle }

part window_proofs

pub const max_layers = 8

// A disk in the window, with the number that players call it by, and the panes that have been cut
// out of it. The holes aren't part of the Disk, since the judge compares a pane's Disks, and a hole
// in another pane mustn't start its challenge over.
pub data Layer { id: Int, disk: Disk, holes: List<Pane> = [] }

fn Layer.covers(self, pane: Pane) -> Bool { @disk.area.covers(pane) and not @holes.has(pane) }

pub fn Layer.describe(self) -> Text {
  whole = "#{@id} {@disk.describe()}"
  if @holes.is_empty() { return whole }

  row_by_row = panes.all.filter(pane => @holes.has(pane))
  "{whole} except {row_by_row.map(pane => pane.name()).join(" ")}"
}

// The layers are in the order that light meets them. A pane's stack is those that cover it.
pub type Window { pub readonly layers: List<Layer> = [], next_id: Int = 1 }
  // No pane has over eight layers.
  claim every pane in panes.all { @layers.count(layer => layer.covers(pane)) <= 8 }
  // Each disk has a number of its own, and none has one that's still to be given out.
  // allow(slow-guard): a window holds at most 192 disks.
  claim every at in 0..@layers.size {
    every earlier in 0..at { @layers[earlier].id != @layers[at].id }
  }
  claim @next_id >= 1 and every layer in @layers { 1 <= layer.id < @next_id }

pub Window is store.Row

// Where a disk goes on the light's way, beside the disk with some id or at either end.
pub type Place = first | before(Int) | after(Int) | last

// A layer that was taken out, and the numbers of all that came before it then, in their order.
pub data Removal { layer: Layer, earlier_ids: List<Int> }

pub type Refusal =
  | pane_full(Pane)
  | no_such_disk(Int)
  | beside_itself
  | not_a_crystal
  | outside_draft(Pane)
  | pane_changed(Pane)

pub fn Window.new() -> Window { Window {} }

// This stays true once the disks are removed.
pub fn Window.has_had_a_disk(self) -> Bool { @next_id > 1 }

// Whether no number that `earlier` has retired is in use again, or could be given out again.
pub fn Window.reuses_no_number_of(self, earlier: Window) -> Bool {
  @next_id >= earlier.next_id and @layers.all(layer => not earlier.has_retired(layer.id))
}

// Whether this number was given to a disk that has since been removed.
fn Window.has_retired(self, id: Int) -> Bool { 1 <= id < @next_id and not @has_disk(id) }

fn Window.has_disk(self, id: Int) -> Bool { @layers.any(layer => layer.id == id) }

// ## One pane

pub fn Window.stack(self, pane: Pane) -> List<Layer> { @layers.filter(layer => layer.covers(pane)) }

pub fn Window.disks_at(self, pane: Pane) -> List<Disk> {
  claim result == disks_over(@layers, pane)
  claim result.size <= 8

  @stack(pane).map(layer => layer.disk)
}

pub fn Window.light_at(self, pane: Pane, beat: Beat) -> Beam { beams.shine(@disks_at(pane), beat) }

// ## Changes
// One that's refused changes nothing. All but `install` change one disk, and leave the others as
// they were, in the same order. `add`, `adjust`, `move` and `restore` return that disk's layer.

pub fn Window.add(edit self, disk: Disk, place: Place = :last, holes: [Pane] = []) -> Layer {
  claim if fails { self == old self }
  claim succeeds == ((old self).has_place(place) and (old self).has_room_for(disk, holes))
  claim if succeeds {
    result.disk == disk
      and result.holes == holes
      and not (old self).has_disk(result.id)
      and stands_at(@layers, result, place)
      and others(@layers, result.id) == old @layers
  }

  layer = Layer { id: @next_id, disk, holes }
  layers = inserted(copy @layers, layer, place)

  // Only the panes that the disk lies over gain a layer.
  prove every pane in panes.all {
    layers.count(each => each.covers(pane))
      == @layers.count(each => each.lies_over(pane)) + if layer.lies_over(pane) { 1 } else { 0 }
  }

  @layers = within_limit(layers)
  @next_id += 1
  layer
}

pub fn Window.adjust(edit self, id: Int, settings: [Setting]) -> Layer {
  claim if fails { self == old self }
  claim if succeeds {
    result.id == id
      and @layers == (old @layers).map(layer => if layer.id == id { result } else { layer })
  }

  // The disk gets each setting in turn, and that's only refused if it can't be or doesn't fit.
  claim if succeeds { (old self).layer_after(id, settings) == result }
  claim succeeds == (old self).can_adjust(id, settings)

  at = position(@layers, id)
  var layers = @layers
  layers[at].disk = layers[at].disk.adjusted(settings) else fail Refusal.not_a_crystal
  if settings.any(setting => setting is :panes(_)) { layers[at].holes = [] }

  @layers = within_limit(layers)
  @layers[at]
}

pub fn Window.move(edit self, id: Int, place: Place) -> Layer {
  claim if fails { self == old self }
  claim succeeds
    == ((old self).has_disk(id)
      and (old self).has_place(place)
      and place != :before(id)
      and place != :after(id))
  claim if succeeds {
    result.id == id
      and (old @layers).has(result)
      and stands_at(@layers, result, place)
      and others(@layers, id) == others(old @layers, id)
  }

  var rest = @layers
  layer = rest.remove(position(@layers, id))
  prove others(rest, id) == others(@layers, id)
  if place == :before(id) or place == :after(id) { fail Refusal.beside_itself }
  @layers = within_limit(inserted(rest, layer, place))
  layer
}

// Returns what `restore` needs to put the disk back.
pub fn Window.remove(edit self, id: Int) -> Removal {
  claim if fails { self == old self }
  claim succeeds == (old self).has_disk(id)
  claim @layers == others(old @layers, id)
  claim if succeeds { result.layer.id == id and (old @layers).has(result.layer) }
  claim if succeeds {
    (old @layers).get(result.earlier_ids.size) == result.layer
      and result.earlier_ids == (old @layers)[..result.earlier_ids.size].map(layer => layer.id)
  }

  at = position(@layers, id)
  earlier_ids = @layers[..at].map(layer => layer.id)
  Removal { layer: @layers.remove(at), earlier_ids }
}

// Adds a removed disk again, after the nearest of the disks before it then that's still here.
pub fn Window.restore(edit self, removal: Removal) -> Layer {
  claim if fails { self == old self }
  claim succeeds == (old self).has_room_for(removal.layer.disk, removal.layer.holes)
  claim if succeeds {
    result == Layer { ..removal.layer, id: old @next_id }
      and stands_at(@layers, result, (old self).place_behind(removal.earlier_ids))
      and others(@layers, result.id) == old @layers
  }

  nearest = removal.earlier_ids.find_last_where(id => @has_disk(id))
  place: Place = if nearest is some(at) { :after(removal.earlier_ids[at]) } else { :first }
  prove place == @place_behind(removal.earlier_ids) by {
    gone_disks_are_skipped(self, removal.earlier_ids, (nearest else -1) + 1)
  }

  @add(removal.layer.disk, place, removal.layer.holes)
}

// Makes these disks the pane's whole stack, and returns their numbers. Each disk that lay over the
// pane gets a hole there, and is removed if that leaves it over no pane.
pub fn Window.install(edit self, pane: Pane, stack: [Disk]) -> List<Int> {
  require stack.size <= max_layers and stack.all(disk => disk.area == pane.area())

  kept = @layers.filter_map(layer => layer.cut(pane))
  added = List.filled_by(stack.size, at => Layer { id: @next_id + at, disk: stack[at] })
  @layers = within_limit(kept + added) catch _ { panic("only the emptied pane gains layers") }
  @next_id += stack.size
  added.map(layer => layer.id)
}

// ## Steps of the changes

// Returns these layers, unless they would overfill a pane.
fn within_limit(take layers: List<Layer>) -> List<Layer> {
  for pane in panes.all {
    count = layers.count(layer => layer.covers(pane))
    if count > max_layers { fail Refusal.pane_full(pane) }
  }

  layers
}

fn position(layers: [Layer], id: Int) -> Size {
  layers.find_where(layer => layer.id == id) else fail Refusal.no_such_disk(id)
}

fn inserted(take layers: List<Layer>, layer: Layer, place: Place) -> List<Layer> {
  claim if succeeds { others(result, layer.id) == others(old layers, layer.id) }

  at = match place {
    :first => 0
    :before(id) => position(layers, id)
    :after(id) => position(layers, id) + 1
    :last => layers.size
  }

  layers.insert(at, layer)
  layers
}

// What's left of the layer without this pane, if anything is.
fn Layer.cut(self, pane: Pane) -> Layer? {
  if not @covers(pane) { return self }

  rest = Layer { ..self, holes: @holes + [pane] }
  if panes.all.any(other => rest.covers(other)) { rest } else { none }
}
