const across = Line { start: Point(100.0, 100.0), end: Point(200.0, 150.0) }

fn one_gate() -> Chart { Chart { gates: [Gate { line: across, note: 0 }] } }

test "new gates use every note before one is repeated, and a thirteenth is refused" {
  var chart = Chart {}
  for i in 0..12 { expect add_gate(edit chart, across) == :gate(i) }
  expect chart.gates.map(gate => gate.note) == [5, 3, 7, 0, 4, 8, 2, 6, 10, 1, 9, 5]
  expect add_gate(edit chart, across) fails Refusal.too_many_gates
}

test "a ninth current and a seventh island are refused" {
  var chart = Chart {}
  stroke = [Vector {}, Vector { x: 200.0 }]
  for _ in 0..8 { _ = add_current(edit chart, stroke) }
  for _ in 0..6 { _ = add_island(edit chart, across) }
  expect add_current(edit chart, stroke) fails Refusal.too_many_currents
  expect add_island(edit chart, across) fails Refusal.too_many_islands
}

test "a gate that's dragged off the sea keeps its shape" {
  var chart = one_gate()
  move(edit chart, :whole(:gate(0)), Vector { x: 5000.0, y: -5000.0 })
  expect chart.gates[0].line == Line { start: Point(900.0, 0.0), end: Point(1000.0, 50.0) }
}

test "a buoy moves by itself, but not onto the other" {
  var chart = one_gate()
  move(edit chart, :start_buoy(0), Vector { x: 0.0, y: 50.0 })
  move(edit chart, :end_buoy(0), Vector { x: -95.0, y: 0.0 })
  expect chart.gates[0].line == Line { start: Point(100.0, 150.0), end: Point(130.0, 150.0) }
}

test "two buoys that are pushed into one corner still leave a gate" {
  var chart = one_gate()
  move(edit chart, :start_buoy(0), Vector { x: 5000.0, y: 5000.0 })
  move(edit chart, :end_buoy(0), Vector { x: 5000.0, y: 5000.0 })
  expect chart.gates[0].line.length() == 30.0
}

type Deed = place | remove(Color)

test "a container takes the first unused name, and the others keep theirs" (deeds: List<Deed>) {
  var chart = Chart {}, in_use = [true, false, false, false]
  model = Container { color: :green, crack: 9, pitch: :low }
  for deed in deeds {
    match deed {
      :place => if in_use.find(false) is some(free) {
        color = Color.all[free]
        expect add_container(edit chart, model, across.end) == :container(color)
        expect chart.container(color) == Container { ..model, color, at: across.end }
        in_use[free] = true
      } else {
        expect add_container(edit chart, model, across.end) fails Refusal.too_many_containers
      }
      :remove(color) => {
        remove(edit chart, :container(color))
        if in_use.count(it => it) > 1 { in_use[Int(color)] = false }
      }
    }

    expect chart.containers.map(it => it.color) == Color.all.filter(color => in_use[Int(color)])
  }
}
