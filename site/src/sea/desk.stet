// The listener's own seas, and which sea is showing.
import format { Flat }
import json { Json }
import unicode { name_key, trim }
import ./chart { Chart, ChartV1 }
import ./presets { Preset }

pub data OwnSea { name: Text, place: Int, chart: Chart }

pub OwnSea is Json {
  is_saved = true
  version = 2

  fn upgrade(take old: OwnSeaV1) -> OwnSea {
    OwnSea { name: old.name, place: old.place, chart: old.chart.value.upgraded() }
  }
}

// A bare chart, which is what the page saved at first, reads as the first sea on the list.
data OwnSeaV1 { name: Text = "My Sea", place: Int = 0, chart: Flat<ChartV1> }
pub OwnSeaV1 is Json

// Each is under its id.
pub type OwnSeas = Map<Text, OwnSea>

pub type Choice = own(id: Text) | ready_made(Preset) | shared(Chart)

pub table BadName | message: Str {
  blank           | "A name can't be blank."
  taken           | "Another of your seas already has that name."
}

pub type Desk { pub readonly seas: OwnSeas, pub readonly showing: Choice }
  claim if @showing is :own(id) { @seas.has(id) }

// `recent` has the ids of the seas that were last opened or changed, with the latest first.
pub fn Desk.new(seas: OwnSeas, recent: [Text]) -> Desk {
  claim identical(result.seas, seas)

  Desk { seas, showing: latest_of(seas, recent) }
}

pub fn latest_of(seas: OwnSeas, recent: [Text]) -> Choice {
  claim if seas.is_empty() {
    result == :ready_made(:north_pacific)
  } else {
    result is :own(id) and seas.has(id)
  }

  if recent.first_where(it => seas.has(it)) is some(latest) { return :own(latest) }
  :own(seas.keys().first() else return :ready_made(:north_pacific))
}

pub fn Desk.own_id(self) -> Text? {
  :own(id) = @showing else return none
  id
}

pub fn Desk.shown(self) -> Chart {
  match @showing {
    :own(id) => @seas.get(id)?.chart else panic("the sea that's showing is on the list")
    :ready_made(preset) => preset.chart()
    :shared(chart) => chart
  }
}

pub fn Desk.shown_name(self) -> Text {
  match @showing {
    :own(id) => @seas.get(id)?.name else panic("the sea that's showing is on the list")
    :ready_made(preset) => preset.label
    :shared(_) => "Shared Sea"
  }
}

pub fn Desk.open(edit self, choice: Choice) {
  require if choice is :own(id) { @seas.has(id) } else { true }
  claim @showing == choice and identical(@seas, old @seas)

  @showing = choice
}

// Changing a shared or ready-made sea adds it to the listener's own, under `spare_id`.
pub fn Desk.change_to(edit self, next: Chart, spare_id: Str) {
  require not @seas.has(spare_id)
  claim @shown() == next
  claim if next == old @shown() {
    identical(self, old self)
  } else {
    @own_id() == (old @own_id() else spare_id)
  }

  // No other sea is changed, lost or added, and none is renamed.
  claim every id: Text { id == @own_id() or @seas.get(id) == (old @seas).get(id) }
  claim every id, sea in old @seas { @seas.get(id)?.name == sea.name }
  claim if @seas.get(spare_id) is some(added) { is_free(added.name, old @seas) }

  // Nothing that's done to a friend's sea can touch one of yours.
  claim if old @showing is not :own(_) {
    every id, sea in old @seas { @seas.get(id) == sea }
  }

  if next == @shown() { return }
  if @showing is :own(id) {
    if edit @seas.get(id) is some(sea) { sea.chart = next }
    return
  }

  place = 1 + (@seas.map((_, sea) => sea.place).max() else 0)
  @seas[spare_id] = OwnSea { name: free_name("My {@shown_name()}", @seas), place, chart: next }
  @showing = :own(spare_id)
}

pub fn Desk.rename(edit self, id: Str, typed: Str) {
  require @seas.has(id)
  spec is_unique = every other, sea in old @seas {
    other == id or name_key(sea.name) != name_key(trim(typed))
  }

  claim succeeds == (not trim(typed).is_empty() and is_unique)
  claim if fails { identical(self, old self) } else { @seas.get(id)?.name == trim(typed) }

  // Nothing changes but that one name.
  claim @showing == old @showing and @seas.get(id)?.chart == (old @seas).get(id)?.chart
  claim every other: Text { other == id or @seas.get(other) == (old @seas).get(other) }

  name = trim(typed)
  if name.is_empty() { fail BadName.blank }
  if @seas.any((other, sea) => other != id and name_key(sea.name) == name_key(name)) {
    fail BadName.taken
  }

  if edit @seas.get(id) is some(sea) { sea.name = name }
}

pub fn Desk.delete(edit self, id: Str, recent: [Text]) {
  claim not @seas.has(id)
  claim every other: Text { other == id or @seas.get(other) == (old @seas).get(other) }
  claim @showing == if old @own_id() == id { latest_of(@seas, recent) } else { old @showing }

  was_showing = @own_id() == id
  @seas.retain((other, _) => other != id)
  if was_showing { @showing = latest_of(@seas, recent) }
}

fn free_name(wanted: Str, seas: OwnSeas) -> Text {
  claim is_free(result, seas)

  taken = Set.of(seas.map((_, sea) => name_key(sea.name)))
  var name: Text = wanted, number = 1
  while taken.has(name_key(name)) {
    number += 1
    name = "{wanted} {number}"
  }

  name
}

spec fn is_free(name: Str, seas: OwnSeas) -> Bool {
  every _, sea in seas { name_key(sea.name) != name_key(name) }
}
