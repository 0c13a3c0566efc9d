// Every duck that has left a container, and the gates that they ring.
import ./container { Color }
import ./line { Line }
import ./point { Point, Radius }
import ./waters { Waters }

// More than this would be a din, so the oldest is collected to make room for another.
pub const max_in_sight = 84

// Ducks are numbered from 0, in the order of their release.
pub data Duck { key number: Int, color: Color, at: Point }

// `gate` is a position in the list of gates, and `move` is the one that took the duck through.
pub data Ring { duck: Int, color: Color, gate: Int, move: Line }

// The four figures that the page shows. They start afresh with each spill.
pub data Count { released: Int, afloat: Int, beached: Int, collected: Int }

// The totals run from the page's opening, so no two ducks have the same number.
pub type Flotilla {
  pub readonly total_released: Int = 0,
  pub readonly afloat: List<Duck> = [],
  pub readonly beached: List<Duck> = [],
  pub readonly total_collected: Int = 0,
  // How many had been collected when the count last started afresh.
  pub readonly uncounted: Int = 0,
}
  claim @total_released == @afloat.size + @beached.size + @total_collected
  claim 0 <= @uncounted <= @total_collected and @afloat.size + @beached.size <= max_in_sight
  // The count can't be made up by one duck that's in sight twice, or one that was never released.
  claim every number: Int {
    times_in(@afloat, number) + times_in(@beached, number)
      <= if 0 <= number < @total_released { 1 } else { 0 }
  }
  // The ducks afloat are in the order of their release, so the first is the oldest.
  claim every duck in @afloat { duck.number < @total_released }
  claim every later in 0..@afloat.size {
    every earlier in 0..later { @afloat[earlier].number < @afloat[later].number }
  }

spec fn times_in(ducks: [Duck], number: Int) -> Int { ducks.count(duck => duck.number == number) }

pub fn Flotilla.new() -> Flotilla { Flotilla {} }

pub fn Flotilla.count(self) -> Count {
  claim result.released == result.afloat + result.beached + result.collected
  claim result.afloat == @afloat.size and result.beached == @beached.size and result.collected >= 0

  Count {
    released: @total_released - @uncounted,
    afloat: @afloat.size,
    beached: @beached.size,
    collected: @total_collected - @uncounted,
  }
}

// The ducks that are in sight stay in the count, since they can still beach or be collected.
pub fn Flotilla.restart_count(edit self) {
  claim @count().collected == 0 and @has_same_ducks_as(old self)

  @uncounted = @total_collected
}

pub spec fn Flotilla.has_same_ducks_as(self, other: Flotilla) -> Bool {
  @afloat == other.afloat
    and @beached == other.beached
    and @total_released == other.total_released
    and @total_collected == other.total_collected
}

pub fn Flotilla.release(edit self, color: Color, at: Point) -> Duck {
  claim @total_released == old @total_released + 1 and @uncounted == old @uncounted
  claim result == Duck { number: old @total_released, color, at } and @afloat.last() == result
  claim (@total_collected == old @total_collected)
    == (old @afloat.size + old @beached.size < max_in_sight)

  // The duck that makes room is the one that was beached first, or else the oldest afloat. All the
  // others stay as they were.
  claim if old @afloat.size + old @beached.size < max_in_sight {
    @afloat == old @afloat + [result] and @beached == old @beached
  } else if old @beached.size > 0 {
    @afloat == old @afloat + [result] and @beached == (old @beached)[1..]
  } else {
    @afloat == (old @afloat)[1..] + [result] and @beached.is_empty()
  }

  if @afloat.size + @beached.size == max_in_sight {
    _ = if @beached.is_empty() { @afloat.remove(0) } else { @beached.remove(0) }
    @total_collected += 1
  }

  duck = Duck { number: @total_released, color, at }
  @afloat.push(duck)
  @total_released += 1
  duck
}

// Collects the ducks that are under a net, whether they're afloat or beached.
pub fn Flotilla.collect_near(edit self, net: Point, radius: Radius) {
  claim @has_only_collected_since(old self)
  claim @afloat == (old @afloat).filter(duck => not duck.at.is_within(radius, net))
  claim @beached == (old @beached).filter(duck => not duck.at.is_within(radius, net))

  @collect_where(duck => duck.at.is_within(radius, net))
}

// Collects one container's ducks, whether they're afloat or beached.
pub fn Flotilla.collect_color(edit self, color: Color) {
  claim @has_only_collected_since(old self)
  claim @afloat == (old @afloat).filter(duck => duck.color != color)
  claim @beached == (old @beached).filter(duck => duck.color != color)

  @collect_where(duck => duck.color == color)
}

fn Flotilla.collect_where(edit self, is_taken: fn(Duck) -> Bool) {
  in_sight = @afloat.size + @beached.size
  @afloat.retain(duck => not is_taken(duck))
  @beached.retain(duck => not is_taken(duck))
  @total_collected += in_sight - @afloat.size - @beached.size
}

// No duck has been released or given back, and the count hasn't started afresh.
spec fn Flotilla.has_only_collected_since(self, earlier: Flotilla) -> Bool {
  @total_released == earlier.total_released
    and @total_collected >= earlier.total_collected
    and @uncounted == earlier.uncounted
}

pub fn Flotilla.collect_all(edit self) {
  claim @total_released == old @total_released
    and @total_collected == @total_released
    and @uncounted == old @uncounted

  @total_collected += @afloat.size + @beached.size
  @afloat.clear()
  @beached.clear()
}

// Carries each duck that's afloat on by one tick, and returns the rings.
pub fn Flotilla.drift(edit self, waters: Waters, gates: [Line]) -> List<Ring> {
  claim @total_released == old @total_released
    and @total_collected == old @total_collected
    and @uncounted == old @uncounted
  claim result == (old @afloat).flat_map(duck => rings_due(duck, waters.move_from(duck.at), gates))

  // Each duck ends where the move that was tested does, and is beached just when that's on land.
  spec carried = (old @afloat).map(duck => Duck { ..duck, at: waters.move_from(duck.at).end })
  claim @afloat == carried.filter(duck => not waters.is_land(duck.at))
  claim @beached == old @beached + carried.filter(duck => waters.is_land(duck.at))

  adrift = replace(edit @afloat, [])
  var rings = List<Ring>()
  for done, duck in adrift {
    invariant @afloat.size + @beached.size == old @beached.size + done
    invariant @afloat == carried[..done].filter(it => not waters.is_land(it.at))
    invariant @beached == old @beached + carried[..done].filter(it => waters.is_land(it.at))

    // Each duck that has been moved is in just one of the two lists.
    invariant every number: Int {
      times_in(@afloat, number) + times_in(@beached, number) + times_in(adrift[done..], number)
        == times_in(adrift, number) + times_in(old @beached, number)
    }

    move = waters.move_from(duck.at)
    rings.append(rings_of(duck, move, gates))
    moved = Duck { ..duck, at: move.end }
    if waters.is_land(moved.at) { @beached.push(moved) } else { @afloat.push(moved) }
  }

  rings
}

// A ring for each gate that a move crosses, in the order of the gates.
pub spec fn rings_due(duck: Duck, move: Line, gates: [Line]) -> [Ring] {
  line = gates.last() else return []
  gate = gates.size - 1
  earlier = rings_due(duck, move, gates[..gate])
  if line.is_crossed_by(move) {
    earlier + [Ring { duck: duck.number, color: duck.color, gate, move }]
  } else {
    earlier
  }
}

fn rings_of(duck: Duck, move: Line, gates: [Line]) -> List<Ring> {
  claim result == rings_due(duck, move, gates)
  claim every gate in 0..gates.size {
    result.count(ring => ring.gate == gate) == if gates[gate].is_crossed_by(move) { 1 } else { 0 }
  }

  claim every ring in result { ring.duck == duck.number and 0 <= ring.gate < gates.size }

  var rings = List<Ring>()
  for gate, line in gates {
    if line.is_crossed_by(move) {
      rings.push(Ring { duck: duck.number, color: duck.color, gate, move })
    }
  }

  rings
}
