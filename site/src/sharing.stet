// Links that open an offer.
import browser
import json
import router
import url
import widgets/toasts
import ./design
import ./proposal { Proposal }

const parameter = "offer"

pub action copy_link() {
  skip if running

  query = url.build_query([url.Param { name: parameter, value: json.encode(design.current) }])
  if await Clipboard.write("{window.location.origin}{window.location.pathname}?{query}") {
    toasts.show("The link to this offer is copied.", kind: :success)
  } else {
    toasts.show("This browser wouldn't copy the link.", kind: :error)
  }
}

// Returns true if the page was opened by a link to an offer, and now shows it. The link then leaves
// the address, or a reload would throw away the changes made since.
pub fn follow_link() -> Bool {
  text = router.query(parameter) else return false
  router.replace("?")
  shared = json.try_decode<Proposal>(text) else {
    toasts.show("That link doesn't hold a wagon that can be built.", kind: :error, duration: 0s)
    return false
  }

  design.open(shared)
  true
}
