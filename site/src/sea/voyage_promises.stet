// What's proved about whole voyages. The words that these claims use are in voyage_terms.stet, and
// the steps of their proofs are in lemmas/.
part of voyage

// One long frame has the same happenings as two short ones, and leaves the same voyage.
pub proof fn frames_make_no_difference(
  start: Voyage,
  stop: Voyage,
  first: Size,
  second: Size,
  chart: Chart,
  waters: Waters,
) {
  require identical(start.after(first, chart, waters), some(stop))
  claim identical(start.after(first + second, chart, waters), stop.after(second, chart, waters))
  claim start.happenings_over(first + second, chart, waters)
    == start.happenings_over(first, chart, waters) + stop.happenings_over(second, chart, waters)

  if second > 0 {
    frames_make_no_difference(start, stop, first, second - 1, chart, waters)
  }
}

// Two spills on a sea with no ducks afloat play the same piece, whatever was played before either.
pub proof fn spills_sound_alike(
  one: Voyage,
  other: Voyage,
  ticks: Size,
  chart: Chart,
  waters: Waters,
) {
  require one.has_just_spilled(chart), other.has_just_spilled(chart), one.repeats == other.repeats
  require one.ducks.afloat.is_empty(), other.ducks.afloat.is_empty()
  require one.after(ticks, chart, waters) is not none, other.after(ticks, chart, waters) is not none
  claim piece_of(one.happenings_over(ticks, chart, waters), one.ms)
    == piece_of(other.happenings_over(ticks, chart, waters), other.ms)

  stay_in_step(one, other, ticks, chart, waters)
}

// Until the limit takes a duck that's afloat, a container's ducks leave, ring and beach just as
// they do in `solo`, which is the same sea without the other containers.
pub proof fn each_plays_as_if_alone(
  together: Voyage,
  alone: Voyage,
  container: Container,
  ticks: Size,
  chart: Chart,
  solo: Chart,
  waters: Waters,
) {
  require is_solo(solo, chart, container), together.repeats == alone.repeats
  require together.has_just_spilled(chart), alone.has_just_spilled(solo)
  require ducks_of(container.color, together.ducks.afloat).is_empty(), alone.ducks.afloat.is_empty()
  require together.has_room_for(ticks, chart, waters), alone.after(ticks, solo, waters) is not none
  claim piece_of(
    part_of(container.color, together.happenings_over(ticks, chart, waters)),
    together.ms,
  ) == piece_of(alone.happenings_over(ticks, solo, waters), alone.ms)

  stay_apart(together, alone, container, ticks, chart, solo, waters)
}
