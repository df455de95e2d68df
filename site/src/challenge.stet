// Sends a setup to a friend, for whom it opens as a mystery.
import browser
import router
import widgets/toasts
import ./rules/link_code
import ./rules/scenario { Scenario }
import ./session

pub action copy_link(planted: Scenario) {
  skip if running

  code = link_code.encode(planted)
  if await Clipboard.write("{window.origin}{window.location.pathname}?mystery={code}") {
    toasts.show("Link copied. It opens this setup as a mystery.", kind: :success)
  } else {
    toasts.show("This browser wouldn't copy the link.", kind: :error)
  }
}

task open_link {
  code = router.query("mystery") else return
  if link_code.decode(code) is some(planted) {
    session.start_from_link(planted)
  } else {
    toasts.show("That link is damaged, so its mystery couldn't be opened.", kind: :error)
  }
}

// Takes a friend's mystery out of the address, so that neither a reload nor Back returns to it.
pub fn forget_link() {
  if router.query("mystery") is none { return }
  query = window.location.search
  kept = query[1..].split('&').list().filter(parameter => parameter.cut('=').0 != "mystery")
  rest = if kept.is_empty() { "" } else { "?{kept.join("&")}" }
  address = "{window.location.pathname}{rest}{window.location.hash}"
  if Href.on_this_site(address) is some(page) { router.replace(page) }
}
