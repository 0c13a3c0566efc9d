// Traces trial ducks round one lap from a possible spill point. They aren't counted as released.
import ./line { Line }
import ./point { Point }
import ./vector { Vector }
import ./waters { CrackWidth, Waters, tick_ms }

part lemmas/trial

// A duck that isn't back by then is given up as becalmed. A swirl that fills the sea takes up to
// about 80 seconds at the slowest pace.
pub const longest_lap_ms = 90_000

const most_ticks = longest_lap_ms / tick_ms
const ticks_between_marks = 10

// A lane is a closed loop, so a short finish line is enough, and a long one could catch a far part
// of a winding lane.
const finish_width = 4.0

pub type LapTime = Int where 0 <= it <= longest_lap_ms
pub type LapTimes = List<LapTime> where it.size > 0

// A site is silent if the sea has a gate, and its ducks all come round without ringing one.
pub type Outcome = lapped(LapTimes) | beached | becalmed | silent

// `lane` is the path of a duck from the very middle of the site.
pub data Trial { site: Point, outcome: Outcome, lane: List<Point> = [] }

// The gap between the fastest and the slowest lap. There's none for a site that's marked.
pub fn Trial.spread(self) -> Int? {
  claim (result is none) == (@outcome is not :lapped(_))
  claim if @outcome is :lapped(laps) { result == spread_of(laps) }

  :lapped(times) = @outcome else return none
  spread_of(times)
}

pub fn spread_of(times: LapTimes) -> Int {
  claim every one in times {
    every other in times { one - other <= result }
  }

  claim any one in times {
    any other in times { one - other == result }
  }

  slowest = times.max() else panic("there's always a lap time")
  fastest = times.min() else panic("there's always a lap time")
  slowest - fastest
}

// Where a duck is that runs this lane over and over. There's none if the lane goes nowhere.
pub fn Trial.place_after(self, ms: F64) -> Vector? {
  if @lane.size < 2 { return none }
  marks = (ms / F64(ticks_between_marks * tick_ms)).floor_mod(F64(@lane.size - 1))
  passed = marks.to_int_clamped(0, @lane.size - 2)
  Line { start: @lane[passed], end: @lane[passed + 1] }.along(marks - F64(passed)).place()
}

// Sends one trial duck from each of the slots that the real ones would use.
pub fn Trial.run(waters: Waters, site: Point, crack: CrackWidth, gates: [Line]) -> Trial {
  claim result.site == site

  // A site has the lap time of each of its seven ducks, or else the fate of one that didn't lap.
  spec starts = waters.slots(site, crack)
  spec all_come_round = every start in starts { comes_round(waters, start, gates) }
  claim (result.outcome is :lapped(_) | :silent) == all_come_round
  claim match result.outcome {
    :lapped(laps) => laps.size == 7
      and every i, start in starts { follow(waters, start, gates).fate == :lapped(laps[i]) }
    :beached => any start in starts { follow(waters, start, gates).fate == :beached }
    :becalmed => any start in starts { follow(waters, start, gates).fate == :becalmed }
    :silent => all_come_round
  }

  spec one_rings = any start in starts { rings_on_first_lap(waters, start, gates) }
  claim (result.outcome == :silent) == (gates.size > 0 and all_come_round and not one_rings)

  lane = follow(waters, site, []).lane
  var times = List<LapTime>(), has_rung = false
  for start in waters.slots(site, crack) {
    duck = follow(waters, start, gates)
    match duck.fate {
      :lapped(time) => times.push(time)
      :beached => return Trial { site, outcome: :beached, lane }
      :becalmed => return Trial { site, outcome: :becalmed, lane }
    }

    has_rung = has_rung or duck.has_rung
  }

  Trial { site, outcome: if has_rung or gates.is_empty() { :lapped(times) } else { :silent }, lane }
}

pub spec fn comes_round(waters: Waters, start: Point, gates: [Line]) -> Bool {
  follow(waters, start, gates).fate is :lapped(_)
}

pub spec fn rings_on_first_lap(waters: Waters, start: Point, gates: [Line]) -> Bool {
  any tick in 0..most_ticks {
    sails_until(waters, start, tick) and rings_in(waters, start, tick, gates)
  }
}

// What becomes of a single duck.
type Fate = lapped(LapTime) | beached | becalmed
data Passage { fate: Fate, lane: List<Point>, has_rung: Bool }

fn follow(waters: Waters, site: Point, gates: [Line]) -> Passage {
  claim match result.fate {
    :lapped(lap) => any tick in 0..most_ticks {
      sails_until(waters, site, tick)
        and progress_in(waters, site, tick) == :finishes
        and tick * tick_ms <= lap <= (tick + 1) * tick_ms
    }
    :beached => any tick in 0..most_ticks {
      sails_until(waters, site, tick) and progress_in(waters, site, tick) == :runs_aground
    }
    :becalmed => sails_until(waters, site, most_ticks)
  }

  claim if result.fate is :lapped(_) { result.has_rung == rings_on_first_lap(waters, site, gates) }

  finish = waters.line_across(site, finish_width)
  var here = site, lane = List<Point>(), has_rung = false
  for tick in 0..most_ticks {
    invariant here == place_at(waters, site, tick) and sails_until(waters, site, tick)
    invariant has_rung == any earlier in 0..tick { rings_in(waters, site, earlier, gates) }

    if tick % ticks_between_marks == 0 { lane.push(here) }
    move = waters.move_from(here)
    has_rung = has_rung or gates.any(gate => gate.is_crossed_by(move))
    if waters.is_land(move.end) {
      return Passage { fate: :beached, lane: lane + [move.end], has_rung }
    }

    if move.end == here {
      proof stays_still(waters, site, tick, most_ticks)
      break
    }

    if tick > 0 and finish.has_on_right(here) and finish.is_crossed_by(move) {
      time: LapTime = tick * tick_ms + ms_to_reach(finish, move)
      return Passage { fate: :lapped(time), lane: lane + [site], has_rung }
    }

    here = move.end
  }

  Passage { fate: :becalmed, lane, has_rung }
}

// Where the water has carried a duck after some ticks, by the same moves as a real one makes.
spec fn place_at(waters: Waters, start: Point, ticks: Int) -> Point {
  if ticks <= 0 { start } else { waters.move_from(place_at(waters, start, ticks - 1)).end }
}

spec fn rings_in(waters: Waters, start: Point, tick: Int, gates: [Line]) -> Bool {
  any gate in gates {
    gate.is_crossed_by(waters.move_from(place_at(waters, start, tick)))
  }
}

// What one tick does to a duck.
type Progress = sails_on | runs_aground | finishes

spec fn progress_in(waters: Waters, start: Point, tick: Int) -> Progress {
  move = waters.move_from(place_at(waters, start, tick))
  finish = waters.line_across(start, finish_width)
  if waters.is_land(move.end) { return :runs_aground }
  is_back = tick > 0 and finish.has_on_right(move.start) and finish.is_crossed_by(move)
  if is_back { :finishes } else { :sails_on }
}

spec fn sails_until(waters: Waters, start: Point, ticks: Int) -> Bool {
  every tick in 0..ticks { progress_in(waters, start, tick) == :sails_on }
}

// How far into its tick a move crosses a line.
fn ms_to_reach(line: Line, move: Line) -> Int {
  require line.has_on_right(move.start) and not line.has_on_right(move.end)
  claim 0 <= result <= tick_ms

  (before, after) = (line.offset_of(move.start), line.offset_of(move.end))
  tick_ms * before / (before - after)
}
