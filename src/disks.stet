// One disk: what it's made of, and where it is.
import ./panes { Area }

pub type Material = polarizer
pub data Disk { material: Material, area: Area }

pub fn Material.label(self) -> Text {
  match self {
    :polarizer => "polarizer"
  }
}

pub fn Disk.describe(self) -> Text { "{@material.label()} {@area.name()}" }
