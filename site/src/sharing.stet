// Links that open an offer.
import browser
import json
import router
import url
import widgets/toasts
import ./clipboard
import ./design
import ./edits
import ./proposal { OwnProposal, Proposal }
import ./rules/own_line { OwnLine }
import ./sheet_units
import ./units { Units }

const parameter = "offer"
const units_parameter = "units"

// An own line goes after the #, since that isn't sent to the host, which may refuse a long request.
const own_prefix = "own="

fn link_ending() -> Text {
  if design.line == :own {
    return "#{own_prefix}{OwnProposal { own: design.own, wagon: design.wagon }.pack()}"
  }

  "?" + url.build_query([url.Param { name: parameter, value: json.encode(design.current) }])
}

// This follows the offer, on whichever side of the # that is. A metric link names no units.
fn units_ending() -> Text {
  if sheet_units.chosen == :metric { "" } else { "&{units_parameter}={sheet_units.chosen.name}" }
}

fn units_named(name: Text?) -> Units { Units.from_name(name else return :metric) else :metric }

pub action copy_link() {
  skip if running

  link = "{window.location.origin}{window.location.pathname}{link_ending()}{units_ending()}"
  await clipboard.put(
    link,
    done: "The link to this offer is copied.",
    refused: "This browser wouldn't copy the link.",
  )
}

// A link's offer, as it's written there.
type Written = on_fixed_line(json: Text) | on_own_line(packed: Text)

data BadLink { missing: Text }

// The offer, and the own line that the tab is to have with it.
fn Written.read(self) -> (Proposal, OwnLine) {
  match self {
    :on_fixed_line(text) => {
      shared = json.try_decode<Proposal>(text)
        else fail BadLink { missing: "a wagon that can be built" }

      // It would be judged on the reader's own line, and not the sender's.
      if shared.line == :own { fail BadLink { missing: "the line that it's for" } }
      (shared, design.own)
    }
    :on_own_line(packed) => {
      shared = OwnProposal.unpack(packed)
        else fail BadLink { missing: "a line and a wagon that can be built" }
      (Proposal { line: :own, wagon: shared.wagon }, shared.own)
    }
  }
}

fn link_in_address() -> (Written, Units)? {
  if router.fragment().strip_prefix(own_prefix) is some(rest) {
    (packed, others) = rest.cut('&')
    return (:on_own_line(packed), units_named(url.find_param(others else "", units_parameter)))
  }

  (:on_fixed_line(try router.query(parameter)), units_named(router.query(units_parameter)))
}

// Returns true if the page was opened by a link to an offer, and now shows it. The link leaves the
// address, or a reload would throw away the changes made since.
pub fn follow_link() -> Bool {
  (written, named) = link_in_address() else return false
  router.replace("?")
  (shared, own) = written.read() catch link {
    toasts.show("That link doesn't hold {link.missing}.", kind: :error, duration: 0s)
    return false
  }

  edits.open_link(shared, own)
  sheet_units.choose(named)
  true
}
