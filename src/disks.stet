// One disk: what it's made of, where it is, and how it turns.
import ./panes { Area, Pane }
import ./turning { Angle, Beat, Gear }

pub const max_thickness = 12

pub type Thickness = Int where 1 <= it <= max_thickness
pub type Material = polarizer | crystal(Thickness)

// `start` is the disk's angle at beat 0.
pub data Disk { material: Material, area: Area, start: Angle = 0, gear: Gear = turning.still }

pub type Setting = angle(Angle) | gear(Gear) | thickness(Thickness) | panes(Area)

// Returns none if that would give a polarizer a thickness.
pub fn Disk.adjusted(self, settings: [Setting]) -> Disk? {
  claim result == @after_settings(settings)

  var disk = self
  for at, setting in settings {
    invariant @after_settings(settings[..at]) == disk

    match setting {
      :angle(start) => disk.start = start
      :gear(gear) => disk.gear = gear
      :panes(area) => disk.area = area
      :thickness(_) if @material is :polarizer => return none
      :thickness(thickness) => disk.material = :crystal(thickness)
    }
  }

  disk
}

// Each part of the disk is the last one that was asked for, or else is as it was.
pub spec fn Disk.after_settings(self, settings: [Setting]) -> Disk? {
  last = settings.last() else return self
  earlier = try @after_settings(settings[..settings.size - 1])
  if last is :thickness(_) and @material is :polarizer { return none }

  Disk {
    material: if last is :thickness(thickness) { :crystal(thickness) } else { earlier.material },
    area: if last is :panes(area) { area } else { earlier.area },
    start: if last is :angle(start) { start } else { earlier.start },
    gear: if last is :gear(gear) { gear } else { earlier.gear },
  }
}

pub fn Disk.angle_at(self, beat: Beat) -> Angle { @gear.angle_at(@start, beat) }

// A disk begins at its own angle, and only its own gear turns it.
pub proof fn turns_with_its_gear(disk: Disk, beat: Beat, next: Beat) {
  require next == beat + 1

  spec steps = if next % disk.gear.beats == 0 { disk.gear.steps } else { 0 }
  claim disk.angle_at(0) == disk.start
  claim disk.angle_at(next) == (disk.angle_at(beat) + steps).floor_mod(24)

  turning.turns_in_whole_steps(disk.gear, disk.start, beat, next)
}

// Claims use this in place of `Area.covers`, so that a slip there can't change them too.
pub spec fn Disk.lies_over(self, pane: Pane) -> Bool {
  is_beside = pane.column < @area.first.column or pane.column > @area.last.column
  is_above_or_below = pane.row < @area.first.row or pane.row > @area.last.row
  not is_beside and not is_above_or_below
}

pub fn Material.label(self) -> Text {
  match self {
    :polarizer => "polarizer"
    :crystal(thickness) => "crystal {thickness}"
  }
}

// These are the words that would add the disk.
pub fn Disk.describe(self) -> Text {
  gear = if @gear.steps == 0 { "" } else { " gear {@gear.name()}" }
  "{@material.label()} {@area.name()} angle {turning.degrees(@start)}{gear}"
}
