import ./panes { Area }

// With so few ids, random steps often name a disk that's there.
type Id = Int where 1 <= it <= 10
type Step = add(Disk) | add_before(Disk, Id) | spread(Id, Area) | move_after(Id, Id) | remove(Id)

fn Window.take_step(edit self, step: Step) -> Layer {
  match step {
    :add(disk) => @add(disk)
    :add_before(disk, other) => @add(disk, :before(other))
    :spread(id, area) => @adjust(id, [:panes(area)])
    :move_after(id, other) => @move(id, :after(other))
    :remove(id) => @remove(id).layer
  }
}

fn without(layers: [Layer], id: Int) -> List<Layer> { layers.filter(layer => layer.id != id) }

test "a change does what was asked to one disk, and leaves the others" (
  start: [Disk; 7],
  steps: List<Step>,
) {
  var window = Window(), used_ids = Set<Int>()
  for disk in start { used_ids.add(window.add(disk).id) }
  for step in steps {
    before = window.layers
    changed = window.take_step(step) catch _ { continue }
    expect without(window.layers, changed.id) == without(before, changed.id)
    expect panes.all.all(pane => window.stack(pane).size <= 8)

    layers = window.layers
    at = layers.find(changed) else -1
    match step {
      :add(disk) => expect at == before.size and changed.disk == disk and used_ids.add(changed.id)
      :add_before(disk, other) =>
        expect layers[at + 1].id == other and changed.disk == disk and used_ids.add(changed.id)
      :spread(id, area) => expect before[at].id == id
        and changed.disk == Disk { ..before[at].disk, area }
      :move_after(id, other) =>
        expect changed.id == id and before.has(changed) and layers[at - 1].id == other
      :remove(id) => expect changed.id == id and not layers.any(layer => layer.id == id)
    }
  }
}

fn polarizer(area: Str) -> Disk {
  Disk { material: :polarizer, area: panes.parse_area(area) else panic("bad area") }
}

test "a full pane takes no more disks, but its own can still be changed" {
  var window = Window()
  for _ in 0..8 { _ = window.add(polarizer("b2")) }
  neighbor = window.add(polarizer("c2"))
  expect window.add(polarizer("a1-f4")) fails :pane_full(Pane { column: 1, row: 1 })
  expect window.adjust(neighbor.id, [:panes(polarizer("b2-c2").area)]) fails :pane_full(_)

  expect window.adjust(1, [:angle(3)]).disk.start == 3
  expect window.move(1, :last).id == 1
}

test "a setting that's given twice takes its last value, and only that has to fit" {
  var window = Window()
  for _ in 0..8 { _ = window.add(polarizer("b2")) }
  id = window.add(polarizer("c2")).id
  settings: List<Setting> = [
    :panes(polarizer("b2").area),
    :angle(1),
    :panes(polarizer("d2").area),
    :angle(2),
  ]
  expect window.adjust(id, settings).disk == Disk { ..polarizer("d2"), start: 2 }
}

test "a disk between crossed polarizers lights only the panes that it covers" {
  var window = Window()
  _ = window.add(polarizer("a1-f4"))
  _ = window.add(Disk { ..polarizer("b2-d3"), start: 3 })
  _ = window.add(Disk { ..polarizer("a1-f4"), start: 6 })
  lit = panes.all.filter(pane => color_of(window.light_at(pane, 0)) != :black)
  expect lit.map(pane => pane.name()).join(" ") == "b2 c2 d2 b3 c3 d3"
}

// ## Holes

fn pane_named(name: Str) -> Pane { panes.parse_pane(name) else panic("bad pane") }

fn Window.clear(edit self, names: Str) {
  for name in names.words() { _ = @install(pane_named(name), []) }
}

test "holes are listed row by row, and a disk that's all holes is removed" {
  var window = Window()
  _ = window.add(polarizer("a1-b2"))
  window.clear("a2 b2 c1 b1 a2")
  expect window.layers[0].describe() == "#1 polarizer a1-b2 angle 0 except b1 a2 b2"
  window.clear("a1")
  expect window.layers.is_empty()
}

test "polarizers that are crossed through a hole are black" {
  var window = Window()
  for start in [0, 3, 6] { _ = window.add(Disk { ..polarizer("a1-f4"), start }) }
  b2 = pane_named("b2")
  expect window.install(b2, [polarizer("b2"), Disk { ..polarizer("b2"), start: 6 }]) == [4, 5]
  _ = window.move(4, :before(2))
  _ = window.move(5, :after(2))
  expect panes.all.filter(pane => color_of(window.light_at(pane, 0)) == :black) == [b2]
}

test "a hole takes none of a pane's layers, and only giving its disk panes fills it" {
  var window = Window()
  _ = window.add(polarizer("a1-f4"))
  b2 = pane_named("b2")
  _ = window.install(b2, List.filled(8, polarizer("b2")))
  expect window.adjust(1, [:angle(1)]).holes == [b2]
  expect window.move(1, :last).holes == [b2]

  whole = Setting.panes(polarizer("a1-f4").area)
  expect window.adjust(1, [whole]) fails :pane_full(Pane { column: 1, row: 1 })
  _ = window.remove(2)
  expect window.adjust(1, [whole, :angle(2)]).describe() == "#1 polarizer a1-f4 angle 30"
}

// The model keeps a stack of numbered disks for each pane, and knows nothing of holes.
test "installing replaces one pane's stack, as if each pane had its own disks" (
  start: [Disk; 8],
  installs: List<(Pane, List<Disk>)>,
) {
  var window = Window(), model = Map.of(panes.all, pane => (pane.name(), List<(Int, Disk)>()))
  for at, disk in start {
    _ = window.add(disk)
    for pane in panes.all {
      if disk.area.covers(pane) { model.get_or_insert(pane.name(), []).push((at + 1, disk)) }
    }
  }

  var next_id = 9
  for (pane, wanted) in installs {
    stack = wanted.first_items(8).map(disk => Disk { ..disk, area: pane.area() })
    expect window.install(pane, stack) == List.filled_by(stack.size, at => next_id + at)
    model[pane.name()] = List.filled_by(stack.size, at => (next_id + at, stack[at]))
    next_id += stack.size

    for name, numbered in model {
      expect window.stack(pane_named(name)).map(layer => (layer.id, layer.disk)) == numbered
    }

    in_use = Set.of(model.values().flat_map(numbered => numbered.map(entry => entry.0)))
    expect window.layers.map(layer => layer.id) == in_use.keys().sorted()
  }
}

// ## Restoring

fn window_with_holes(disks: [Disk], holes: [Pane]) -> Window {
  var window = Window()
  for disk in disks { _ = window.add(disk) }
  for pane in holes { _ = window.install(pane, []) }
  window
}

test "removing and restoring a disk changes only its number" (
  start: [Disk; 8],
  holes: [Pane; 3],
  id: Id,
) {
  var window = window_with_holes(start, holes)
  renumbered =
    window.layers.map(layer => if layer.id == id { Layer { ..layer, id: 9 } } else { layer })
  removal = window.remove(id) catch _ { return }
  _ = window.restore(removal)
  expect window.layers == renumbered
}

test "after any changes, a disk is restored behind the nearest earlier one that's left" (
  start: [Disk; 8],
  holes: [Pane; 3],
  id: Id,
  steps: List<Step>,
) {
  var window = window_with_holes(start, holes)
  removal = window.remove(id) catch _ { return }
  for step in steps {
    _ = window.take_step(step) catch _ { continue }
  }

  before = window.layers
  fits = panes.all.all(pane => not removal.layer.covers(pane) or window.stack(pane).size < 8)
  restored = window.restore(removal) catch _ {
    expect not fits and window.layers == before
    return
  }

  // The disks began in the order of their numbers.
  nearest = before.map(layer => layer.id).filter(other => other < id).max()
  at = window.layers.find(restored) else panic("it isn't in the window")
  expect fits and window.layers.get(at - 1)?.id == nearest
  expect restored.id > 8 and Layer { ..restored, id } == removal.layer
  expect without(window.layers, restored.id) == before
}

test "a disk can be restored to an empty window, or with a hole at a full pane" {
  var window = window_with_holes([polarizer("a1-f4")], [pane_named("b2")])
  only = window.remove(1)
  expect window.restore(only).describe() == "#2 polarizer a1-f4 angle 0 except b2"

  again = window.remove(2)
  for _ in 0..8 { _ = window.add(polarizer("b2")) }
  _ = window.restore(again)
  expect window.layers[0].describe() == "#11 polarizer a1-f4 angle 0 except b2"
}
