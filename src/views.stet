// Draws the window as text. Each view is whole lines.
import ./color { color_of }
import ./panes { Pane }
import ./turning { Beat }
import ./window { Window }

const cell_width = 8

// Every pane's color at one beat.
pub fn frame(window: Window, beat: Beat) -> Text {
  var text = "Beat {beat}\n"
  text.add(row_line("", List.filled_by(panes.columns, column => panes.column_name(column))))
  for row in 0..panes.rows {
    names = List.filled_by(panes.columns, column => {
      "{color_of(window.light_at(Pane { column, row }, beat)).name}"
    })

    text.add(row_line("{row + 1}", names))
  }

  text
}

fn row_line(label: Str, cells: [Text]) -> Text {
  line = "{label.pad_start(3)}  {cells.map(cell => cell.pad_end(cell_width)).join("")}"
  "{line.trim_end()}\n"
}

pub fn disk_list(window: Window) -> Text {
  if window.layers.is_empty() { return "The window has no disks.\n" }
  window.layers.map(layer => "{layer.describe()}\n").join("")
}
