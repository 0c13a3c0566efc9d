// Two tabs that share one browser's seas.
import json
import random
import test_tabs { BrowserTab, css }
import ../helpers {
  all_stored, choose_sea, click_chime, delete_sea, listed_seas, open_page, pattern, rename_sea,
  set_slider,
}
import ../sea/desk { OwnSea }

with test_tabs

test "a change to the same sea in another tab shows here, and can't be undone from here" {
  tab = open_page()
  tab.click("Box 2")
  click_chime(tab, "A4")
  other = open_page()
  click_chime(other, "C5")
  other.click("Remove")
  expect tab.count(css(".chime")) == 4 and tab.is_disabled("Undo") and not tab.is_visible("Remove")
}

test "two tabs that change different seas both keep their work" {
  (first, second) = (open_page(), open_page())
  first.click("Box 16")
  choose_sea(second, "Sea Harp")
  second.click("Box 2")
  set_slider(first, "Tempo", 90)
  set_slider(second, "Tempo", 180)
  first.click("Box 3")
  second.reload()
  expect listed_seas(second) == ["My North Pacific (showing)", "My Sea Harp"]
  expect second.value("Tempo") == "90" and pattern(second) == "x.xx..x.x.xx..xx"
  choose_sea(second, "My Sea Harp")
  expect second.value("Tempo") == "180" and pattern(second) == "xx....x...x....."
}

// A plain model of two tabs, in which a sea is just a name and a tempo. Its steps to undo belong to
// the tab that last changed it, and `used` is when it was last opened or changed.
data ModelSea {
  name: Text,
  tempo: Int = 150,
  used: Int = 0,
  editor: Int = 0,
  earlier: List<Int> = [],
}

// A tab that's showing a ready-made sea has -1.
data Model { seas: Map<Int, ModelSea> = Map(), showing: List<Int> = [-1, -1] }

fn Model.latest(self) -> Int { @seas.map((id, sea) => (sea.used, id)).max()?.1 else -1 }

fn Model.set_tempo(edit self, who: Int, tempo: Int, now: Int) {
  if @showing[who] == -1 {
    names =
      List.filled_by(99, i => if i == 0 { "My North Pacific" } else { "My North Pacific {i + 1}" })
    name = names.first_where(it => @seas.all((_, sea) => sea.name != it)) else panic("no name")
    @seas[now] = ModelSea { name }
    @showing[who] = now
  }

  if edit @seas.get(@showing[who]) is some(sea) {
    if sea.editor != who { sea.earlier.clear() }
    sea = ModelSea { ..sea, tempo, used: now, editor: who, earlier: sea.earlier + [sea.tempo] }
  }
}

type Deed = change | undo | visit | open | rename | delete | reload

fn Model.act(edit self, tab: BrowserTab, who: Int, deed: Deed, target: Int, now: Int) {
  match deed {
    :change => {
      set_slider(tab, "Tempo", 60 + now)
      @set_tempo(who, 60 + now, now)
    }
    :undo => {
      tab.press("ctrl+z")
      if edit @seas.get(@showing[who]) is some(sea) and sea.editor == who {
        sea.tempo = sea.earlier.pop() else return
        sea.used = now
      }
    }
    :visit => {
      choose_sea(tab, "North Pacific")
      @showing[who] = -1
    }
    :open => if edit @seas.get(target) is some(sea) {
      choose_sea(tab, sea.name)
      sea.used = now
      @showing[who] = target
    }
    :rename => if edit @seas.get(target) is some(sea) {
      rename_sea(tab, sea.name, "Sea {now}")
      sea.name = "Sea {now}"
    }
    :delete => {
      delete_sea(tab, @seas.get(target)?.name else return)
      @seas.retain((id, _) => id != target)
      @showing = @showing.map(id => if id == target { @latest() } else { id })
    }
    :reload => {
      tab.reload()
      @showing[who] = @latest()
      for _, edit sea in @seas {
        if sea.editor == who { sea.earlier.clear() }
      }
    }
  }
}

test "whatever two tabs do, no sea is changed or lost but the one that's changed or deleted" {
  set_time_limit(5m)
  tabs = [open_page(), open_page()]
  deeds: List<Deed> = Deed.all + [:change, :change, :change, :undo, :visit]
  var model = Model {}, dice = random.new(each(1, 2, 3))
  for now in 0..60 {
    who = dice.below(2)
    target = model.seas.keys().get(dice.below(max(model.seas.size, 1))) else -1
    model.act(tabs[who], who, deeds[dice.below(deeds.size)], target, now)

    texts = all_stored(tabs[0]).filter(text => text.contains("tempo"))
    stored = texts.map(text => json.decode<OwnSea>(text)).sorted_by(sea => sea.place)
    expect stored.map(sea => "{sea.name}: {sea.chart.tempo}")
      == model.seas.map((_, sea) => "{sea.name}: {sea.tempo}")
    for i, tab in tabs {
      expect tab.value("Tempo") == "{model.seas.get(model.showing[i])?.tempo else 150}"
    }
  }

  for i, tab in tabs {
    expect listed_seas(tab) == model.seas.map((id, sea) => if id == model.showing[i] {
      "{sea.name} (showing)"
    } else {
      sea.name
    })
  }
}
