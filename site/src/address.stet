// Keeps the plan in the browser's address, and says so if the link that opened it was damaged.
import browser
import router
import widgets/toasts
import ./link
import ./planner
import ./words

// The address as it came, before the page rewrote it.
var opened_at = Window.address()

// A reload, or a link that's copied, gives the plan that's on the page, with no notice of damage.
tested claim link.read_plan(router.url) == planner.current and not link.is_damaged(router.url)

task warn_of_damage {
  if link.is_damaged(@opened_at) {
    toasts.show(words.damaged_link, kind: :warning, duration: 0s)
  }
}

task keep_in_address {
  restart on planner.current, router.url

  // A path that began with two slashes would be read as another site's name.
  var path: Text = Window.address().cut('#').0.cut('?').0
  while path.starts_with("//") { path = path.replace("//", "/") }

  query = if planner.is_changed { link.address_of(planner.current) } else { "" }
  router.replace(Href.on_this_site("{path}{query}") else panic("the path begins with one slash"))
}

pub action copy_link() {
  skip if running

  if await Clipboard.write("{window.origin}{router.url}") {
    toasts.show("Copied a link to this plan.")
  } else {
    toasts.show("This browser wouldn't copy it. The address bar has the same link.", kind: :error)
  }
}
