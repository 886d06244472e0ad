// Reads the lines that players type.
import ./disks { Disk }
import ./panes { Area }

pub type Command = disks | add(Disk)

// A line that isn't a command, and what to tell the player. The advice never quotes the line.
pub data BadLine { advice: Text }

pub fn parse(line: Str) -> Command {
  lowered = line.lower_ascii()
  match lowered.words().list() {
    ["disks"] => :disks
    ["add", "polarizer", area] => :add(Disk { material: :polarizer, area: parse_area(area) })
    else => fail BadLine { advice: "I don't know that command." }
  }
}

fn parse_area(word: Str) -> Area {
  panes.parse_area(word)
    else fail BadLine { advice: "Name a pane from a1 to f4, or a block such as b2-c3." }
}
