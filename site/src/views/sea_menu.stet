// The list of the listener's own seas, and of the ready-made ones.
import icons { Icon }
import widgets/menus
import ../sea/desk { Choice }
import ../sea/presets { Preset }
import ../state/seas
import ../state/workbench

pub view SeaMenu() {
  <menus.Menu class="ghost" popup_class="sea-menu">
    view label() { <Icon name={icons.map}/>"Seas" }
    <Group title="Your seas"><OwnSeaList/></Group>
    <Group title="Ready-made seas">
      for preset in Preset.all {
        <SeaItem choice={:ready_made(preset)} name={preset.label} blurb={preset.blurb}/>
      }
    </Group>
  </menus.Menu>
}

view Group(title: Str, children: view()) {
  <div class="group" role="group" aria-label={title}>
    <p class="title" aria-hidden="true">{title}</p>
    children()
  </div>
}

view OwnSeaList() {
  live listed = workbench.own_seas.map((id, sea) => (sea.place, id, sea.name)).sorted()

  if @listed.is_empty() { <p class="hint">"Change any sea, and it's kept here."</p> }
  for (_, id, name) in @listed key id {
    <div class="own-sea"><SeaItem choice={:own(id)} name={name}/></div>
  }
}

view SeaItem(choice: Choice, name: Str, blurb: Str? = none) {
  <menus.RadioItem
    aria-label={name}
    checked={workbench.showing == choice}
    on.click={choose(choice)}
  >
    <span class="name">
      {name}
      if blurb is some(text) { <small class="hint">{text}</small> }
    </span>
  </menus.RadioItem>
}

fn choose(choice: Choice) {
  workbench.leave_link()
  seas.open(choice)
}
