part of trial

// A duck that stands still for one tick never moves again, so there's no need to wait for it.
proof fn stays_still(waters: Waters, start: Point, tick: Int, later: Int) {
  require 0 <= tick < later, sails_until(waters, start, tick + 1)
  require place_at(waters, start, tick + 1) == place_at(waters, start, tick)
  claim place_at(waters, start, later) == place_at(waters, start, tick)
  claim sails_until(waters, start, later)

  if later > tick + 1 { stays_still(waters, start, tick, later - 1) }
}
