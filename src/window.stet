// The disks that are in the window, and the ways that players can change them.
import server/store
import ./beams { Beam }
import ./color { color_of }
import ./disks { Disk, Setting }
import ./light
import ./panes { Pane }
import ./turning { Beat, cycle }

pub const max_layers = 8

// A disk in the window, with the number that players call it by, and the panes that have been cut
// out of it. The holes aren't part of the Disk, since the judge compares a pane's Disks, and a hole
// in another pane mustn't start its challenge over.
pub data Layer { id: Int, disk: Disk, holes: List<Pane> = [] }

fn Layer.covers(self, pane: Pane) -> Bool { @disk.area.covers(pane) and not @holes.has(pane) }

// Claims use this in place of `Layer.covers`, so that a slip there can't change them too.
spec fn Layer.lies_over(self, pane: Pane) -> Bool { @disk.lies_over(pane) and not @holes.has(pane) }

pub fn Layer.describe(self) -> Text {
  whole = "#{@id} {@disk.describe()}"
  if @holes.is_empty() { return whole }

  row_by_row = panes.all.filter(pane => @holes.has(pane))
  "{whole} except {row_by_row.map(pane => pane.name()).join(" ")}"
}

// The layers are in the order that light meets them. A pane's stack is those that cover it.
pub type Window { pub readonly layers: List<Layer> = [], next_id: Int = 1 }
  // No pane has over eight layers.
  claim every pane in panes.all { @layers.count(layer => layer.covers(pane)) <= 8 }
  // Each disk has a number of its own, and none has one that's still to be given out.
  // allow(slow-guard): a window holds at most 192 disks.
  claim every at in 0..@layers.size {
    every earlier in 0..at { @layers[earlier].id != @layers[at].id }
  }
  claim @next_id >= 1 and every layer in @layers { 1 <= layer.id < @next_id }

pub Window is store.Row

// Where a disk goes on the light's way, beside the disk with some id or at either end.
pub type Place = first | before(Int) | after(Int) | last

// A layer that was taken out, and the numbers of all that came before it then, in their order.
pub data Removal { layer: Layer, earlier_ids: List<Int> }

pub type Refusal =
  | pane_full(Pane)
  | no_such_disk(Int)
  | beside_itself
  | not_a_crystal
  | outside_draft(Pane)
  | pane_changed(Pane)

pub fn Window.new() -> Window { Window {} }

// Whether no disk has ever been added.
pub fn Window.is_new(self) -> Bool { @next_id == 1 }

// Whether no number that `earlier` has retired is in use again, or could be given out again.
pub fn Window.reuses_no_number_of(self, earlier: Window) -> Bool {
  @next_id >= earlier.next_id and @layers.all(layer => not earlier.has_retired(layer.id))
}

// Whether this number was given to a disk that has since been removed.
fn Window.has_retired(self, id: Int) -> Bool { 1 <= id < @next_id and not @has_disk(id) }

fn Window.has_disk(self, id: Int) -> Bool { @layers.any(layer => layer.id == id) }

// Each saved change is only compared with the one before, and this shows that that's enough.
pub proof fn a_retired_number_stays_retired(earlier: Window, later: Window, id: Int) {
  require later.reuses_no_number_of(earlier) and earlier.has_retired(id)

  claim later.has_retired(id)
}

// ## One pane

pub fn Window.stack(self, pane: Pane) -> List<Layer> { @layers.filter(layer => layer.covers(pane)) }

pub fn Window.disks_at(self, pane: Pane) -> List<Disk> {
  claim result == disks_over(@layers, pane)
  claim result.size <= 8

  @stack(pane).map(layer => layer.disk)
}

// Just the disks that lie over the pane, each once, in the order that light meets them.
spec fn disks_over(layers: [Layer], pane: Pane) -> [Disk] {
  last = layers.last() else return []
  earlier = disks_over(layers[..layers.size - 1], pane)
  if last.lies_over(pane) { earlier + [last.disk] } else { earlier }
}

pub fn Window.light_at(self, pane: Pane, beat: Beat) -> Beam { beams.shine(@disks_at(pane), beat) }

// Any number of disks may come between the two in the window, as long as they're on other panes.
pub proof fn crossed_polarizers_are_black(
  window: Window,
  pane: Pane,
  first: Size,
  second: Size,
  beat: Beat,
) {
  require first < second < window.layers.size

  spec one = window.layers[first].disk
  spec other = window.layers[second].disk

  require one.material == :polarizer and other.material == :polarizer
  require light.are_crossed(one.angle_at(beat), other.angle_at(beat))
  require window.layers[first].lies_over(pane) and window.layers[second].lies_over(pane)
  require every at in first + 1..second { not window.layers[at].lies_over(pane) }

  claim window.light_at(pane, beat).is_dark()
  claim color_of(window.light_at(pane, beat)) == :black

  are_neighbors_in_pane(window.layers, pane, first, second)
  spec at = disks_over(window.layers[..first], pane).size
  beams.crossed_polarizers_are_dark(window.disks_at(pane), at, beat)
}

proof fn are_neighbors_in_pane(layers: [Layer], pane: Pane, first: Size, second: Size) {
  require first < second and first < layers.size
  require layers[first].lies_over(pane)
  require if second < layers.size { layers[second].lies_over(pane) }
  require every at in first + 1..min(second, layers.size) { not layers[at].lies_over(pane) }

  spec stack = disks_over(layers, pane)
  spec place = disks_over(layers[..first], pane).size
  claim place < stack.size and stack[place] == layers[first].disk
  claim if second < layers.size {
    place + 1 < stack.size and stack[place + 1] == layers[second].disk
  } else {
    stack.size == place + 1
  }

  if first < layers.size - 1 {
    are_neighbors_in_pane(layers[..layers.size - 1], pane, first, second)
  }
}

pub proof fn an_untouched_window_repeats(window: Window, pane: Pane, beat: Beat, later: Beat) {
  require later == beat + cycle

  claim window.light_at(pane, later) == window.light_at(pane, beat)

  beams.light_repeats(window.disks_at(pane), beat, later)
}

// ## Changes
// Each returns the layer that it changed, and leaves the others as they were, in the same order.
// One that's refused changes nothing.

pub fn Window.add(edit self, disk: Disk, place: Place = :last, holes: [Pane] = []) -> Layer {
  claim if fails { self == old self }
  claim succeeds == ((old self).has_place(place) and (old self).has_room_for(disk, holes))
  claim if succeeds {
    result.disk == disk
      and result.holes == holes
      and not (old self).has_disk(result.id)
      and stands_at(@layers, result, place)
      and others(@layers, result.id) == old @layers
  }

  layer = Layer { id: @next_id, disk, holes }
  layers = inserted(copy @layers, layer, place)

  // Only the panes that the disk lies over gain a layer.
  prove every pane in panes.all {
    layers.count(each => each.covers(pane))
      == @layers.count(each => each.lies_over(pane)) + if layer.lies_over(pane) { 1 } else { 0 }
  }

  @layers = within_limit(layers)
  @next_id += 1
  layer
}

pub fn Window.adjust(edit self, id: Int, settings: [Setting]) -> Layer {
  claim if fails { self == old self }
  claim if succeeds {
    result.id == id
      and @layers == (old @layers).map(layer => if layer.id == id { result } else { layer })
  }

  // The disk gets each setting in turn, and that's only refused if it can't be or doesn't fit.
  claim if succeeds { (old self).layer_after(id, settings) == result }
  claim succeeds == (old self).can_adjust(id, settings)

  at = position(@layers, id)
  var layers = @layers
  layers[at].disk = layers[at].disk.adjusted(settings) else fail Refusal.not_a_crystal
  if settings.any(setting => setting is :panes(_)) { layers[at].holes = [] }

  @layers = within_limit(layers)
  @layers[at]
}

pub fn Window.move(edit self, id: Int, place: Place) -> Layer {
  claim if fails { self == old self }
  claim succeeds
    == ((old self).has_disk(id)
      and (old self).has_place(place)
      and place != :before(id)
      and place != :after(id))
  claim if succeeds {
    result.id == id
      and (old @layers).has(result)
      and stands_at(@layers, result, place)
      and others(@layers, id) == others(old @layers, id)
  }

  var rest = @layers
  layer = rest.remove(position(@layers, id))
  prove others(rest, id) == others(@layers, id)
  if place == :before(id) or place == :after(id) { fail Refusal.beside_itself }
  @layers = within_limit(inserted(rest, layer, place))
  layer
}

pub fn Window.remove(edit self, id: Int) -> Removal {
  claim if fails { self == old self }
  claim succeeds == (old self).has_disk(id)
  claim @layers == others(old @layers, id)
  claim if succeeds { result.layer.id == id and (old @layers).has(result.layer) }
  claim if succeeds {
    (old @layers).get(result.earlier_ids.size) == result.layer
      and result.earlier_ids == (old @layers)[..result.earlier_ids.size].map(layer => layer.id)
  }

  at = position(@layers, id)
  earlier_ids = @layers[..at].map(layer => layer.id)
  Removal { layer: @layers.remove(at), earlier_ids }
}

// Adds a removed disk again, after the nearest of the disks before it then that's still here.
pub fn Window.restore(edit self, removal: Removal) -> Layer {
  claim if fails { self == old self }
  claim succeeds == (old self).has_room_for(removal.layer.disk, removal.layer.holes)
  claim if succeeds {
    result == Layer { ..removal.layer, id: old @next_id }
      and stands_at(@layers, result, (old self).place_behind(removal.earlier_ids))
      and others(@layers, result.id) == old @layers
  }

  nearest = removal.earlier_ids.find_last_where(id => @has_disk(id))
  place: Place = if nearest is some(at) { :after(removal.earlier_ids[at]) } else { :first }
  prove place == @place_behind(removal.earlier_ids) by {
    gone_disks_are_skipped(self, removal.earlier_ids, (nearest else -1) + 1)
  }

  @add(removal.layer.disk, place, removal.layer.holes)
}

// Just after the last of these disks, or if that's gone the one before it, and so on.
spec fn Window.place_behind(self, ids: [Int]) -> Place {
  last = ids.last() else return :first
  if @has_disk(last) { :after(last) } else { @place_behind(ids[..ids.size - 1]) }
}

proof fn gone_disks_are_skipped(window: Window, ids: [Int], from: Size) {
  require from <= ids.size and every at in from..ids.size { not window.has_disk(ids[at]) }

  claim window.place_behind(ids) == window.place_behind(ids[..from])

  if from < ids.size { gone_disks_are_skipped(window, ids[..ids.size - 1], from) }
}

// Only the prover uses this. It's not a `proof fn`, since those can't make calls that edit.
pub fn restoring_undoes_removing(window: Window, id: Int, pane: Pane, beat: Beat) -> Bool {
  require window.has_disk(id)

  claim succeeds and result

  var changed = window
  removal = changed.remove(id)
  spec at = removal.earlier_ids.size
  spec earlier = window.layers[..at]
  spec later = window.layers[at + 1..]
  prove window.layers == earlier + [removal.layer] + later
  prove changed.layers == earlier + later

  // The disk has left room for itself, and its place is just where it was.
  prove every other in panes.all {
    window.layers.count(each => each.covers(other))
      == changed.layers.count(each => each.lies_over(other))
        + if removal.layer.lies_over(other) { 1 } else { 0 }
  }

  prove changed.has_room_for(removal.layer.disk, removal.layer.holes)
  prove if at > 0 {
    changed.layers[at - 1].id == removal.earlier_ids[at - 1]
      and changed.has_disk(removal.earlier_ids[at - 1])
  }

  prove changed.place_behind(removal.earlier_ids)
    == if at == 0 { Place.first } else { Place.after(window.layers[at - 1].id) }

  // No two disks share a number, so only one position is just after its old neighbor.
  restored = changed.restore(removal)
  spec now_at = changed.layers.find(restored) else 0
  prove changed.layers[..now_at] + changed.layers[now_at + 1..] == earlier + later by {
    others_are_on_either_side(changed, now_at)
  }

  prove if now_at > 0 { changed.layers[now_at - 1] == (earlier + later)[now_at - 1] }
  prove now_at == at
  prove changed.layers == earlier + [restored] + later
  proof numbers_leave_a_stack_alone(changed.layers, window.layers, pane)
  changed.light_at(pane, beat) == window.light_at(pane, beat)
}

proof fn others_are_on_either_side(window: Window, at: Size) {
  require at < window.layers.size

  claim others(window.layers, window.layers[at].id) == window.layers[..at] + window.layers[at + 1..]
}

proof fn numbers_leave_a_stack_alone(one: [Layer], other: [Layer], pane: Pane) {
  require one.size == other.size
  require every at in 0..one.size {
    one[at].disk == other[at].disk and one[at].holes == other[at].holes
  }

  claim disks_over(one, pane) == disks_over(other, pane)

  if one.size > 0 {
    numbers_leave_a_stack_alone(one[..one.size - 1], other[..one.size - 1], pane)
  }
}

spec fn Window.has_room_for(self, disk: Disk, holes: [Pane]) -> Bool {
  every pane in panes.all {
    if disk.lies_over(pane) and not holes.has(pane) {
      @layers.count(layer => layer.lies_over(pane)) < 8
    }
  }
}

spec fn Window.can_adjust(self, id: Int, settings: [Setting]) -> Bool {
  adjusted = @layer_after(id, settings) else return false
  every pane in panes.all {
    if adjusted.lies_over(pane) {
      @layers.count(layer => layer.id != id and layer.lies_over(pane)) < 8
    }
  }
}

// A disk keeps its holes, unless it's given panes.
spec fn Window.layer_after(self, id: Int, settings: [Setting]) -> Layer? {
  at = try @layers.find_where(layer => layer.id == id)
  disk = try @layers[at].disk.after_settings(settings)
  keeps_holes = every setting in settings { setting is not :panes(_) }
  if keeps_holes { Layer { id, disk, holes: @layers[at].holes } } else { Layer { id, disk } }
}

spec fn Window.has_place(self, place: Place) -> Bool {
  match place {
    :before(id) | :after(id) => @has_disk(id)
    :first | :last => true
  }
}

spec fn stands_at(layers: [Layer], layer: Layer, place: Place) -> Bool {
  at = layers.find(layer) else return false
  match place {
    :first => at == 0
    :before(id) => layers.get(at + 1)?.id == id
    :after(id) => layers.get(at - 1)?.id == id
    :last => at == layers.size - 1
  }
}

spec fn others(layers: [Layer], id: Int) -> [Layer] { layers.filter(layer => layer.id != id) }

// Returns these layers, unless they would overfill a pane.
fn within_limit(take layers: List<Layer>) -> List<Layer> {
  for pane in panes.all {
    count = layers.count(layer => layer.covers(pane))
    if count > max_layers { fail Refusal.pane_full(pane) }
  }

  layers
}

fn position(layers: [Layer], id: Int) -> Size {
  layers.find_where(layer => layer.id == id) else fail Refusal.no_such_disk(id)
}

fn inserted(take layers: List<Layer>, layer: Layer, place: Place) -> List<Layer> {
  claim if succeeds { others(result, layer.id) == others(old layers, layer.id) }

  at = match place {
    :first => 0
    :before(id) => position(layers, id)
    :after(id) => position(layers, id) + 1
    :last => layers.size
  }

  layers.insert(at, layer)
  layers
}

// ## Installing

// Makes these disks the pane's whole stack, and returns their numbers. Each disk that lay over the
// pane gets a hole there, and is removed if that leaves it over no pane.
pub fn Window.install(edit self, pane: Pane, stack: [Disk]) -> List<Int> {
  require stack.size <= max_layers and stack.all(disk => disk.area == pane.area())

  kept = @layers.filter_map(layer => layer.cut(pane))
  added = List.filled_by(stack.size, at => Layer { id: @next_id + at, disk: stack[at] })
  @layers = within_limit(kept + added) catch _ { panic("only the emptied pane gains layers") }
  @next_id += stack.size
  added.map(layer => layer.id)
}

// What's left of the layer without this pane, if anything is.
fn Layer.cut(self, pane: Pane) -> Layer? {
  if not @covers(pane) { return self }

  rest = Layer { ..self, holes: @holes + [pane] }
  if panes.all.any(other => rest.covers(other)) { rest } else { none }
}
