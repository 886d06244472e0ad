// One player's private copy of a pane.
import ./disks { Disk }
import ./panes { Pane }
import ./window { Layer, Refusal, Removal, Window }

// The disks are in a window of their own, so they're numbered, changed and shown by the usual
// rules.
pub type Draft {
  pub readonly pane: Pane,
  pub readonly window: Window,
  pub readonly last_removal: Removal? = none,  // from this draft, until it's restored
  pub readonly has_removed: Bool = false,  // a disk from this draft, even one that's since restored
  original: List<Disk>,  // copies of the shared pane's disks, from when the draft began
}
  // Each disk covers just the draft's pane.
  claim every layer in @window.layers { layer.disk.area == @pane.area() }
  // Every removal counts, nothing else does, and nothing takes that back.
  claim if @last_removal is not none { @has_removed }
  claim every method except [remove] { @has_removed == old @has_removed }
  // Other changes don't make a draft forget its last removal.
  claim every method except [remove, restore] { identical(@last_removal, old @last_removal) }

// What a new draft holds.
pub type Start = copies | empty

pub fn Draft.new(shared_window: Window, pane: Pane, start: Start) -> Draft {
  original = copies_of(shared_window, pane)
  var window = Window()
  if start is :copies { _ = window.install(pane, original) }
  Draft { pane, window, original }
}

// The pane's disks, each covering just that pane.
fn copies_of(window: Window, pane: Pane) -> List<Disk> {
  window.disks_at(pane).map(disk => Disk { ..disk, area: pane.area() })
}

// Adds, sets or moves a disk, unless that would give one another pane.
pub fn Draft.change(
  edit self,
  apply: pure fn(edit Window) -> Layer fails Refusal uses nothing,
) -> Layer {
  claim if fails { identical(self, old self) }

  var changed = @window
  layer = apply(edit changed)
  if changed.layers.any(each => each.disk.area != @pane.area()) {
    fail Refusal.outside_draft(@pane)
  }

  @window = changed
  layer
}

pub fn Draft.remove(edit self, id: Int) -> Layer {
  claim if fails { identical(self, old self) }
  claim if succeeds { @has_removed and @last_removal?.layer == result }

  removal = @window.remove(id)
  @last_removal = removal
  @has_removed = true
  removal.layer
}

pub fn Draft.restore(edit self) -> Layer {
  proved require @last_removal is not none

  claim if fails { identical(self, old self) } else { @last_removal is none }

  removal = @last_removal else panic("there's a removal to restore")
  layer = @change(window => window.restore(removal))
  @last_removal = none
  layer
}

// Makes the pane's stack in the shared window the draft's, and returns the new disks' numbers.
pub fn Draft.install(self, edit shared_window: Window, anyway: Bool) -> List<Int> {
  claim if fails { identical(shared_window, old shared_window) }

  has_changed = copies_of(shared_window, @pane) != @original
  if has_changed and not anyway { fail Refusal.pane_changed(@pane) }
  shared_window.install(@pane, @window.disks_at(@pane))
}
