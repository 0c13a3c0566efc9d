// Keeps the listener's seas in the browser. A sea's id is its key there, so saving one never writes
// over another, whatever other tabs are doing.
import json { Json }
import page
import storage
import ../sea/desk { OwnSea, OwnSeas }

// The page used to keep its one sea under this key, and that sea still has it as its id.
pub const id_prefix = "chart"

// A save that the browser hasn't taken yet. `over` is the text that it's to replace.
data Save { text: Text?, over: Text? }

data Recent is Json { ids: List<Text> = [] }

var waiting = Map<Text, Save>()
live saved_recent = storage.slot("recent", Recent {})

// The seas that were last opened or changed, with the latest first.
pub live recent = @saved_recent.value.ids
pub live has_unsaved_changes = not @waiting.is_empty()

pub fn spare_id() -> Text { "{id_prefix}/{page.uuid()}" }

// A sea that can't be read is left where it is.
pub fn read_all() -> OwnSeas {
  var seas = OwnSeas()
  for id in Storage.keys(:local) + @waiting.keys() {
    if id.cut('/').0 != id_prefix { continue }
    text = if @waiting.get(id) is some(unsaved) { unsaved.text } else { Storage.get(:local, id) }
    seas[id] = json.try_decode<OwnSea>(text else continue) else continue
  }

  seas
}

pub fn save(id: Str, sea: OwnSea) { write(id, json.encode(sea)) }

pub fn erase(id: Text) {
  write(id, none)
  @saved_recent.change(it => it.ids.retain(other => other != id))
}

// Any earlier saves that failed are tried again afterward, since there may be room for them now.
fn write(id: Str, text: Text?) {
  _ = @waiting.swap_remove(id)
  is_saved = Storage.set(:local, id, text)
  @waiting.retain((other, unsaved) => not Storage.set(:local, other, unsaved.text))
  if not is_saved { @waiting[id] = Save { text, over: Storage.get(:local, id) } }
}

// Trying one of these again would undo what another tab has done to that sea since.
pub fn drop_overtaken_saves() {
  @waiting.retain((id, unsaved) => Storage.get(:local, id) == unsaved.over)
}

pub fn mark_as_latest(id: Text) {
  @saved_recent.change(it => {
    it.ids.retain(other => other != id)
    it.ids.insert(0, id)
  })
}
