// Links that open an offer.
import browser
import json
import router
import url
import widgets/toasts
import ./clipboard
import ./design
import ./edits
import ./proposal { OwnProposal, Proposal }
import ./sheet_units
import ./units { Units }

const parameter = "offer"
const units_parameter = "units"

// An own line goes after the #, since that isn't sent to the host, which may refuse a long request.
const own_prefix = "own="

fn link_ending() -> Text {
  if design.line == :own {
    return "#{own_prefix}{OwnProposal { own: design.own, wagon: design.wagon }.pack()}"
  }

  "?" + url.build_query([url.Param { name: parameter, value: json.encode(design.current) }])
}

// This follows the offer, on whichever side of the # that is. A metric link names no units.
fn units_ending() -> Text {
  if sheet_units.chosen == :metric { "" } else { "&{units_parameter}={sheet_units.chosen.name}" }
}

fn units_named(name: Text?) -> Units { Units.from_name(name else return :metric) else :metric }

pub action copy_link() {
  skip if running

  link = "{window.location.origin}{window.location.pathname}{link_ending()}{units_ending()}"
  await clipboard.put(
    link,
    done: "The link to this offer is copied.",
    refused: "This browser wouldn't copy the link.",
  )
}

// Returns true if the page was opened by a link to an offer, and now shows it. The link then leaves
// the address, or a reload would throw away the changes made since.
pub fn follow_link() -> Bool {
  if router.fragment().strip_prefix(own_prefix) is some(rest) { return follow_own_link(rest) }
  text = router.query(parameter) else return false
  named = units_named(router.query(units_parameter))
  router.replace("?")
  shared = json.try_decode<Proposal>(text) else return refuse("a wagon that can be built")

  // It would be judged on the reader's own line, and not the sender's.
  if shared.line == :own { return refuse("the line that it's for") }
  edits.open_link(shared, design.own)
  sheet_units.choose(named)
  true
}

fn follow_own_link(rest: Str) -> Bool {
  (packed, others) = rest.cut('&')
  router.replace("?")
  shared = OwnProposal.unpack(packed) else return refuse("a line and a wagon that can be built")
  edits.open_link(Proposal { line: :own, wagon: shared.wagon }, shared.own)
  sheet_units.choose(units_named(url.find_param(others else "", units_parameter)))
  true
}

fn refuse(missing: Str) -> Bool {
  toasts.show("That link doesn't hold {missing}.", kind: :error, duration: 0s)
  false
}
