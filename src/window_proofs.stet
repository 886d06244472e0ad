// What only the prover uses of the window.
part of window

// ## The terms of the claims
// These say in their own way what the code works out, so that a slip there can't change them too.

spec fn Layer.lies_over(self, pane: Pane) -> Bool { @disk.lies_over(pane) and not @holes.has(pane) }

// Just the disks that lie over the pane, each once, in the order that light meets them.
spec fn disks_over(layers: [Layer], pane: Pane) -> [Disk] {
  last = layers.last() else return []
  earlier = disks_over(layers[..layers.size - 1], pane)
  if last.lies_over(pane) { earlier + [last.disk] } else { earlier }
}

spec fn Window.has_room_for(self, disk: Disk, holes: [Pane]) -> Bool {
  every pane in panes.all {
    if disk.lies_over(pane) and not holes.has(pane) {
      @layers.count(layer => layer.lies_over(pane)) < 8
    }
  }
}

spec fn Window.can_adjust(self, id: Int, settings: [Setting]) -> Bool {
  adjusted = @layer_after(id, settings) else return false
  every pane in panes.all {
    if adjusted.lies_over(pane) {
      @layers.count(layer => layer.id != id and layer.lies_over(pane)) < 8
    }
  }
}

// A disk keeps its holes, unless it's given panes.
spec fn Window.layer_after(self, id: Int, settings: [Setting]) -> Layer? {
  at = try @layers.find_where(layer => layer.id == id)
  disk = try @layers[at].disk.after_settings(settings)
  keeps_holes = every setting in settings { setting is not :panes(_) }
  if keeps_holes { Layer { id, disk, holes: @layers[at].holes } } else { Layer { id, disk } }
}

spec fn Window.has_place(self, place: Place) -> Bool {
  match place {
    :before(id) | :after(id) => @has_disk(id)
    :first | :last => true
  }
}

spec fn stands_at(layers: [Layer], layer: Layer, place: Place) -> Bool {
  at = layers.find(layer) else return false
  match place {
    :first => at == 0
    :before(id) => layers.get(at + 1)?.id == id
    :after(id) => layers.get(at - 1)?.id == id
    :last => at == layers.size - 1
  }
}

spec fn others(layers: [Layer], id: Int) -> [Layer] { layers.filter(layer => layer.id != id) }

// Just after the last of these disks, or if that's gone the one before it, and so on.
spec fn Window.place_behind(self, ids: [Int]) -> Place {
  last = ids.last() else return :first
  if @has_disk(last) { :after(last) } else { @place_behind(ids[..ids.size - 1]) }
}

// ## Numbers

// Each saved change is only compared with the one before, and this shows that that's enough.
pub proof fn a_retired_number_stays_retired(earlier: Window, later: Window, id: Int) {
  require later.reuses_no_number_of(earlier) and earlier.has_retired(id)

  claim later.has_retired(id)
}

// ## Light

// Any number of disks may come between the two in the window, as long as they're on other panes.
pub proof fn crossed_polarizers_are_black(
  window: Window,
  pane: Pane,
  first: Size,
  second: Size,
  beat: Beat,
) {
  require first < second < window.layers.size

  spec one = window.layers[first].disk
  spec other = window.layers[second].disk

  require one.material == :polarizer and other.material == :polarizer
  require light.are_crossed(one.angle_at(beat), other.angle_at(beat))
  require window.layers[first].lies_over(pane) and window.layers[second].lies_over(pane)
  require every at in first + 1..second { not window.layers[at].lies_over(pane) }

  claim window.light_at(pane, beat).is_dark()
  claim color_of(window.light_at(pane, beat)) == :black

  are_neighbors_in_pane(window.layers, pane, first, second)
  spec at = disks_over(window.layers[..first], pane).size
  beams.crossed_polarizers_are_dark(window.disks_at(pane), at, beat)
}

proof fn are_neighbors_in_pane(layers: [Layer], pane: Pane, first: Size, second: Size) {
  require first < second and first < layers.size
  require layers[first].lies_over(pane)
  require if second < layers.size { layers[second].lies_over(pane) }
  require every at in first + 1..min(second, layers.size) { not layers[at].lies_over(pane) }

  spec stack = disks_over(layers, pane)
  spec place = disks_over(layers[..first], pane).size
  claim place < stack.size and stack[place] == layers[first].disk
  claim if second < layers.size {
    place + 1 < stack.size and stack[place + 1] == layers[second].disk
  } else {
    stack.size == place + 1
  }

  if first < layers.size - 1 {
    are_neighbors_in_pane(layers[..layers.size - 1], pane, first, second)
  }
}

pub proof fn an_untouched_window_repeats(window: Window, pane: Pane, beat: Beat, later: Beat) {
  require later == beat + cycle

  claim window.light_at(pane, later) == window.light_at(pane, beat)

  beams.light_repeats(window.disks_at(pane), beat, later)
}

// ## Restoring

proof fn gone_disks_are_skipped(window: Window, ids: [Int], from: Size) {
  require from <= ids.size and every at in from..ids.size { not window.has_disk(ids[at]) }

  claim window.place_behind(ids) == window.place_behind(ids[..from])

  if from < ids.size { gone_disks_are_skipped(window, ids[..ids.size - 1], from) }
}

// Nothing calls this. It's not a `proof fn`, since those can't make calls that edit.
pub fn restoring_undoes_removing(window: Window, id: Int, pane: Pane, beat: Beat) -> Bool {
  require window.has_disk(id)

  claim succeeds and result

  var changed = window
  removal = changed.remove(id)
  spec at = removal.earlier_ids.size
  spec earlier = window.layers[..at]
  spec later = window.layers[at + 1..]
  prove window.layers == earlier + [removal.layer] + later
  prove changed.layers == earlier + later

  // The disk has left room for itself, and its place is just where it was.
  prove every other in panes.all {
    window.layers.count(each => each.covers(other))
      == changed.layers.count(each => each.lies_over(other))
        + if removal.layer.lies_over(other) { 1 } else { 0 }
  }

  prove changed.has_room_for(removal.layer.disk, removal.layer.holes)
  prove if at > 0 {
    changed.layers[at - 1].id == removal.earlier_ids[at - 1]
      and changed.has_disk(removal.earlier_ids[at - 1])
  }

  prove changed.place_behind(removal.earlier_ids)
    == if at == 0 { Place.first } else { Place.after(window.layers[at - 1].id) }

  // No two disks share a number, so only one position is just after its old neighbor.
  restored = changed.restore(removal)
  spec now_at = changed.layers.find(restored) else 0
  prove changed.layers[..now_at] + changed.layers[now_at + 1..] == earlier + later by {
    others_are_on_either_side(changed, now_at)
  }

  prove if now_at > 0 { changed.layers[now_at - 1] == (earlier + later)[now_at - 1] }
  prove now_at == at
  prove changed.layers == earlier + [restored] + later
  proof numbers_leave_a_stack_alone(changed.layers, window.layers, pane)
  changed.light_at(pane, beat) == window.light_at(pane, beat)
}

proof fn others_are_on_either_side(window: Window, at: Size) {
  require at < window.layers.size

  claim others(window.layers, window.layers[at].id) == window.layers[..at] + window.layers[at + 1..]
}

proof fn numbers_leave_a_stack_alone(one: [Layer], other: [Layer], pane: Pane) {
  require one.size == other.size
  require every at in 0..one.size {
    one[at].disk == other[at].disk and one[at].holes == other[at].holes
  }

  claim disks_over(one, pane) == disks_over(other, pane)

  if one.size > 0 {
    numbers_leave_a_stack_alone(one[..one.size - 1], other[..one.size - 1], pane)
  }
}
