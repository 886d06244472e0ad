// One disk: what it's made of, where it is, and how it turns.
import ./panes { Area }
import ./turning { Angle, Beat, Gear }

pub const max_thickness = 12

pub type Thickness = Int where 1 <= it <= max_thickness
pub type Material = polarizer | crystal(Thickness)

// `start` is the disk's angle at beat 0.
pub data Disk { material: Material, area: Area, start: Angle = 0, gear: Gear = turning.still }

pub fn Disk.angle_at(self, beat: Beat) -> Angle { @gear.angle_at(@start, beat) }

pub fn Material.label(self) -> Text {
  match self {
    :polarizer => "polarizer"
    :crystal(thickness) => "crystal {thickness}"
  }
}

// These are the words that would add the disk.
pub fn Disk.describe(self) -> Text {
  gear = if @gear.steps == 0 { "" } else { " gear {@gear.name()}" }
  "{@material.label()} {@area.name()} angle {turning.degrees(@start)}{gear}"
}
