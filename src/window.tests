import ./panes { Area }

// With so few ids, random steps often name a disk that's there.
type Id = Int where 1 <= it <= 10
type Step = add(Disk) | add_before(Disk, Id) | spread(Id, Area) | move_after(Id, Id) | remove(Id)

fn Window.take_step(edit self, step: Step) -> Layer {
  match step {
    :add(disk) => @add(disk)
    :add_before(disk, other) => @add(disk, :before(other))
    :spread(id, area) => @adjust(id, [:panes(area)])
    :move_after(id, other) => @move(id, :after(other))
    :remove(id) => @remove(id)
  }
}

fn without(layers: [Layer], id: Int) -> List<Layer> { layers.filter(layer => layer.id != id) }

test "a change does what was asked to one disk, and leaves the others" (
  start: [Disk; 7],
  steps: List<Step>,
) {
  var window = Window(), used_ids = Set<Int>()
  for disk in start { used_ids.add(window.add(disk).id) }
  for step in steps {
    before = window.layers
    changed = window.take_step(step) catch _ { continue }
    expect without(window.layers, changed.id) == without(before, changed.id)
    expect panes.all.all(pane => window.stack(pane).size <= 8)

    layers = window.layers
    at = layers.find(changed) else -1
    match step {
      :add(disk) => expect at == before.size and changed.disk == disk and used_ids.add(changed.id)
      :add_before(disk, other) =>
        expect layers[at + 1].id == other and changed.disk == disk and used_ids.add(changed.id)
      :spread(id, area) => expect before[at].id == id
        and changed.disk == Disk { ..before[at].disk, area }
      :move_after(id, other) =>
        expect changed.id == id and before.has(changed) and layers[at - 1].id == other
      :remove(id) => expect changed.id == id and not layers.any(layer => layer.id == id)
    }
  }
}

fn polarizer(area: Str) -> Disk {
  Disk { material: :polarizer, area: panes.parse_area(area) else panic("bad area") }
}

test "a full pane takes no more disks, but its own can still be changed" {
  var window = Window()
  for _ in 0..8 { _ = window.add(polarizer("b2")) }
  neighbor = window.add(polarizer("c2"))
  expect window.add(polarizer("a1-f4")) fails :pane_full(Pane { column: 1, row: 1 })
  expect window.adjust(neighbor.id, [:panes(polarizer("b2-c2").area)]) fails :pane_full(_)

  expect window.adjust(1, [:angle(3)]).disk.start == 3
  expect window.move(1, :last).id == 1
}

test "a setting that's given twice takes its last value, and only that has to fit" {
  var window = Window()
  for _ in 0..8 { _ = window.add(polarizer("b2")) }
  id = window.add(polarizer("c2")).id
  settings: List<Setting> = [
    :panes(polarizer("b2").area),
    :angle(1),
    :panes(polarizer("d2").area),
    :angle(2),
  ]
  expect window.adjust(id, settings).disk == Disk { ..polarizer("d2"), start: 2 }
}

test "a disk between crossed polarizers lights only the panes that it covers" {
  var window = Window()
  _ = window.add(polarizer("a1-f4"))
  _ = window.add(Disk { ..polarizer("b2-d3"), start: 3 })
  _ = window.add(Disk { ..polarizer("a1-f4"), start: 6 })
  lit = panes.all.filter(pane => color_of(window.light_at(pane, 0)) != :black)
  expect lit.map(pane => pane.name()).join(" ") == "b2 c2 d2 b3 c3 d3"
}
