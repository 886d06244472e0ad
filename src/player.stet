// What the server knows about one connection.
import ./draft { Draft }
import ./paint { Style }
import ./panes { Pane }
import ./turning { Beat }
import ./window { Removal }

// Others see a name in the news, so it mustn't be able to pass for anything else.
pub type Name = Text where is_name(it)

pub const max_name_size = 20

fn is_name(text: Str) -> Bool {
  1 <= text.size <= max_name_size and text.bytes.all(byte => byte is 'a'..='z' | '0'..='9')
}

// A player watches one pane, or the whole window if `pane` is none.
pub data Watch {
  pane: Pane?,
  last_shown: Beat? = none,
  // the height of a painted frame, if that's the last thing that was sent
  lines_to_erase: Size = 0,
}

pub data Player {
  id: Int,
  address: u64,      // stands for where the player connects from
  next_notice: Int,  // the number of the first notice that they haven't been sent
  name: Name? = none,
  style: Style = :plain,
  watch: Watch? = none,
  draft: Draft? = none,
  last_removal: Removal? = none,  // from the shared window, until it's restored or superseded
}

pub fn Player.title(self) -> Text { @name else "guest{@id}" }

expect Player { id: 2, address: 0, next_notice: 0 }.title() == "guest2"
