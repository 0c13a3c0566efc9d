// The list of the listener's own seas, and of the ready-made ones.
import icons { Icon }
import widgets/dialog
import widgets/menus
import ../sea/desk { Choice }
import ../sea/presets { Preset }
import ../state/links
import ../state/seas

// Each has the id of the sea that its dialog is open for.
var renaming: Text? = none
var deleting: Text? = none

pub view SeaMenu() {
  <menus.Menu class="ghost">
    view label() { <Icon name={icons.map}/>"Seas" }
    <Group title="Your seas"><OwnSeaList/></Group>
    <Group title="Ready-made seas">
      for preset in Preset.all {
        <SeaItem choice={:ready_made(preset)} name={preset.label} blurb={preset.blurb}/>
      }
    </Group>
  </menus.Menu>
  if @renaming is some(id) and seas.own.get(id) is some(sea) {
    <RenameDialog sea_id={id} name={sea.name}/>
  }
  if @deleting is some(id) and seas.own.get(id) is some(sea) {
    <DeleteDialog sea_id={id} name={sea.name}/>
  }
}

view Group(title: Str, children: view()) {
  <div class="group" role="group" aria-label={title}>
    <p class="title" aria-hidden="true">{title}</p>
    children()
  </div>
}

view OwnSeaList() {
  live listed = seas.own.map((id, sea) => (sea.place, id, sea.name)).sorted()

  if @listed.is_empty() { <p class="hint">"Change any sea, and it's kept here."</p> }
  for (_, id, name) in @listed key id {
    <div class="own-sea">
      <SeaItem choice={:own(id)} name={name}/>
      <menus.MenuItem
        class="tool"
        aria-label="Rename {name}"
        data-tip="Rename"
        on.click={@renaming = id}
      >
        <Icon name={icons.pencil}/>
      </menus.MenuItem>
      <menus.MenuItem
        class="tool"
        aria-label="Delete {name}"
        data-tip="Delete"
        on.click={@deleting = id}
      >
        <Icon name={icons.trash_2}/>
      </menus.MenuItem>
    </div>
  }
}

view SeaItem(choice: Choice, name: Str, blurb: Str? = none) {
  <menus.RadioItem aria-label={name} checked={seas.showing == choice} on.click={choose(choice)}>
    <span class="name">
      {name}
      if blurb is some(text) { <small class="hint">{text}</small> }
    </span>
  </menus.RadioItem>
}

view RenameDialog(sea_id: Str, name: Str) {
  var typed: Text = name
  var problem = ""

  fn rename() {
    seas.rename(sea_id, @typed) catch refusal {
      @problem = refusal.message
      return
    }

    @renaming = none
  }

  <dialog.Dialog aria-label="Rename a sea" on.close={@renaming = none}>
    <form on.submit={rename()}>
      <h2>"Rename a sea"</h2>
      <label>
        "Name"
        <input
          autofocus
          aria-invalid={@problem != ""}
          value={edit @typed}
          on.input={@problem = ""}
        />
      </label>
      if @problem != "" { <p class="danger" role="alert">{@problem}</p> }
      <footer>
        <button type="button" on.click={@renaming = none}>"Cancel"</button>
        <button class="primary">"Rename"</button>
      </footer>
    </form>
  </dialog.Dialog>
}

// This isn't `dialog.confirm`, which may decline a question once the row that asked it has gone.
pub view DeleteDialog(sea_id: Str, name: Str) {
  fn delete() {
    seas.delete(sea_id)
    @deleting = none
  }

  <dialog.AlertDialog aria-label="Delete “{name}”?" on.close={@deleting = none}>
    <form on.submit={delete()}>
      <h2>"Delete “{name}”?"</h2>
      <p>"This can't be undone."</p>
      <footer>
        <button type="button" autofocus on.click={@deleting = none}>"Cancel"</button>
        <button class="danger">"Delete"</button>
      </footer>
    </form>
  </dialog.AlertDialog>
}

fn choose(choice: Choice) {
  links.leave_link()
  seas.open(choice)
}
