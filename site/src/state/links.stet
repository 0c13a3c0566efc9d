// Shares a sea by a link, and opens one that was shared.
import browser
import router
import widgets/toasts
import ../sea/sharing { chart_in, fragment_for, fragment_prefix }
import ./seas
import ./workbench

pub action copy_link() {
  skip if running

  link = "{window.location.href.cut('#').0}#{fragment_for(workbench.chart)}"
  if await Clipboard.write(link) {
    toasts.show("Copied a link to this sea.", kind: :success)
  } else {
    toasts.show("This browser wouldn't copy the link.", kind: :error)
  }
}

// A shared link that stayed in the address would bring its sea back after a reload.
pub fn leave_link() {
  if not router.fragment().is_empty() { router.replace("#") }
}

task open_shared_sea {
  restart on router.url

  // That's the page tidying its own address, and not the listener going anywhere.
  if router.arrival == :replaced { return }
  fragment = router.fragment()
  if chart_in(fragment) is some(chart) { return seas.open(:shared(chart)) }
  seas.end_visit()
  if fragment.starts_with(fragment_prefix) {
    toasts.show("That link is damaged, so its sea can't be opened.", kind: :warning)
  }
}
