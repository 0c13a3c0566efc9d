// Traces trial ducks round one lap from a possible spill point. They aren't counted as released.
import ./line { Line }
import ./point { Point }
import ./vector { Vector }
import ./waters { CrackWidth, Waters, tick_ms }

part lemmas/trial

// A duck that isn't back by then is given up as becalmed. A swirl that fills the sea takes up to
// about 80 seconds at the slowest pace.
pub const longest_lap_ms = 90_000

const most_ticks = longest_lap_ms / tick_ms
const ticks_between_marks = 10

// A lane is a closed loop, so a short finish line is enough, and a long one could catch a far part
// of a winding lane.
const finish_width = 4.0

pub type LapTime = Int where 0 <= it <= longest_lap_ms
pub type LapTimes = List<LapTime> where it.size > 0

pub type Outcome = lapped(LapTimes) | beached | becalmed

// `lane` is the path of a duck from the very middle of the site.
pub data Trial { site: Point, outcome: Outcome, lane: List<Point> = [] }

// The gap between the fastest and the slowest lap. There's none unless every duck came round.
pub fn Trial.spread(self) -> Int? {
  claim (result is none) == (@outcome is not :lapped(_))
  claim if @outcome is :lapped(laps) { result == spread_of(laps) }

  :lapped(times) = @outcome else return none
  spread_of(times)
}

pub fn spread_of(times: LapTimes) -> Int {
  claim every one in times {
    every other in times { one - other <= result }
  }

  claim any one in times {
    any other in times { one - other == result }
  }

  slowest = times.max() else panic("there's always a lap time")
  fastest = times.min() else panic("there's always a lap time")
  slowest - fastest
}

// Where a duck is that runs this lane over and over. There's none if the lane goes nowhere.
pub fn Trial.place_after(self, ms: F64) -> Vector? {
  if @lane.size < 2 { return none }
  marks = (ms / F64(ticks_between_marks * tick_ms)).floor_mod(F64(@lane.size - 1))
  passed = marks.to_int_clamped(0, @lane.size - 2)
  Line { start: @lane[passed], end: @lane[passed + 1] }.along(marks - F64(passed)).place()
}

// Sends one trial duck from each of the slots that the real ones would use.
pub fn Trial.run(waters: Waters, site: Point, crack: CrackWidth) -> Trial {
  claim result.site == site

  // A site has the lap time of each of its seven ducks, or else the fate of one that didn't lap.
  spec starts = waters.slots(site, crack)
  claim (result.outcome is :lapped(_)) == every start in starts { comes_round(waters, start) }
  claim if result.outcome is :lapped(laps) {
    laps.size == 7
      and every i, start in starts { follow(waters, start).outcome == :lapped([laps[i]]) }
  } else {
    any start in starts { follow(waters, start).outcome == result.outcome }
  }

  lane = follow(waters, site).lane
  var times = List<LapTime>()
  for start in waters.slots(site, crack) {
    outcome = follow(waters, start).outcome
    :lapped(time) = outcome else return Trial { site, outcome, lane }
    times.extend(time)
  }

  Trial { site, outcome: :lapped(times), lane }
}

pub spec fn comes_round(waters: Waters, start: Point) -> Bool {
  follow(waters, start).outcome is :lapped(_)
}

// The trial of a single duck.
fn follow(waters: Waters, site: Point) -> Trial {
  claim match result.outcome {
    :lapped(times) => times.size == 1 and any tick in 0..most_ticks {
      sails_until(waters, site, tick)
        and fate_in(waters, site, tick) == :finishes
        and tick * tick_ms <= times[0] <= (tick + 1) * tick_ms
    }
    :beached => any tick in 0..most_ticks {
      sails_until(waters, site, tick) and fate_in(waters, site, tick) == :runs_aground
    }
    :becalmed => sails_until(waters, site, most_ticks)
  }

  finish = waters.line_across(site, finish_width)
  var here = site, lane = List<Point>()
  for tick in 0..most_ticks {
    invariant here == place_at(waters, site, tick) and sails_until(waters, site, tick)

    if tick % ticks_between_marks == 0 { lane.push(here) }
    move = waters.move_from(here)
    if waters.is_land(move.end) {
      return Trial { site, outcome: :beached, lane: lane + [move.end] }
    }

    if move.end == here {
      proof stays_still(waters, site, tick, most_ticks)
      break
    }

    if tick > 0 and finish.has_on_right(here) and finish.is_crossed_by(move) {
      time: LapTime = tick * tick_ms + ms_to_reach(finish, move)
      return Trial { site, outcome: :lapped([time]), lane: lane + [site] }
    }

    here = move.end
  }

  Trial { site, outcome: :becalmed, lane }
}

// Where the water has carried a duck after some ticks, by the same moves as a real one makes.
spec fn place_at(waters: Waters, start: Point, ticks: Int) -> Point {
  if ticks <= 0 { start } else { waters.move_from(place_at(waters, start, ticks - 1)).end }
}

type Fate = sails_on | runs_aground | finishes

spec fn fate_in(waters: Waters, start: Point, tick: Int) -> Fate {
  move = waters.move_from(place_at(waters, start, tick))
  finish = waters.line_across(start, finish_width)
  if waters.is_land(move.end) { return :runs_aground }
  is_back = tick > 0 and finish.has_on_right(move.start) and finish.is_crossed_by(move)
  if is_back { :finishes } else { :sails_on }
}

spec fn sails_until(waters: Waters, start: Point, ticks: Int) -> Bool {
  every tick in 0..ticks { fate_in(waters, start, tick) == :sails_on }
}

// How far into its tick a move crosses a line.
fn ms_to_reach(line: Line, move: Line) -> Int {
  require line.has_on_right(move.start) and not line.has_on_right(move.end)
  claim 0 <= result <= tick_ms

  (before, after) = (line.offset_of(move.start), line.offset_of(move.end))
  tick_ms * before / (before - after)
}
