import ./protocol

const c2 = Pane { column: 2, row: 1 }

fn window_of(disks: [Str]) -> Window {
  var window = Window()
  for words in disks {
    :add(disk, place) = protocol.parse("add {words}") else panic("that isn't a disk")
    _ = window.add(disk, place)
  }

  window
}

test "a trace shows how a crystal treats each color" {
  window =
    window_of(["polarizer c2", "crystal 6 c2 gear +1", "polarizer a1", "polarizer c2 angle 90"])
  expect light_trace(window, c2, 3, :plain) == """
    c2 at beat 3, from the sun to your eye
                              red            green          blue          looks
    sunlight                 100% mixed     100% mixed     100% mixed     white
    #1 polarizer at 0         50% line 0     50% line 0     50% line 0    white
    #2 crystal 6 at 45        50% line 0     50% circle     50% line 90   white
    #4 polarizer at 90         0%            25% line 90    50% line 90   blue

    """

  // Half a wave of delay mirrors the vibration in the crystal's axis.
  expect light_trace(window, c2, 1, :plain).contains("50% line 0     50% oval 15    50% line 30 ")
}

test "a trace's columns stay apart and in line, however long a disk's number is" {
  number = each(10, 10_000, 100_000, 1_000_000)
  disk = window_of([each("polarizer c2", "crystal 12 c2 angle 345")]).layers[0].disk
  var window = Window()
  for _ in 1..number { _ = window.remove(window.add(disk).id) }
  _ = window.add(disk)

  shown = light_trace(window, c2, 0, :plain)
  lines = shown.lines()
  expect lines[3].starts_with("#{number} {disk.material.label()} at {degrees(disk.start)} ")

  first_ray_at = lines[1].find_bytes(" red") else panic("there's no heading")
  for line in lines[2..] {
    expect line[first_ray_at - 1] == ' ' and line[first_ray_at + 3] == '%'
  }
}

test "a film stops where its colors repeat" {
  expect film(window_of([]), c2, :plain) == "c2 is always white\n"

  window = window_of(["polarizer c2", "crystal 4 c2 angle 45", "polarizer c2 gear +3/2"])
  expect film(window, c2, :plain) == """
    c2 repeats every 8 beats
      0  cyan    cyan    gray    gray    orange  orange
      6  gray    gray

    """
}

test "every view fits in 80 columns, and a plain one has no control codes" (disks: [Disk; 8]) {
  var window = Window()
  for disk in disks { _ = window.add(disk) }
  pane = disks[0].area.first
  style = each(Style.all)
  shown = frame(window, 287, Round(20), style)
    + light_trace(window, pane, 287, style)
    + film(window, pane, style)
  if style is :plain { expect shown.bytes.all(byte => byte is '\n' | ' '..='~') }

  pieces = shown.split('\u{1b}').list()
  visible = pieces[0] + pieces[1..].map(piece => piece.cut('m').1 else "").join("")
  expect visible.lines().all(line => line.size <= 80)
}
