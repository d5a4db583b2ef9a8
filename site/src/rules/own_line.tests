import ../fleet { Model }
import ./examples { coil, mill_curve, spur }
import ./offer { Finding, Offer }

fn room(finding: Finding) -> (Int, Int, Int?) {
  (finding.clearance.middle, finding.clearance.ends, finding.clearance.roof)
}

// The ends have 353 mm in the Bore. Rounding goes against the wagon, and may take up to 3 mm.
test "the spur clears the Standard 60" {
  offer = Offer(Model.standard.wagon(), spur.route())
  expect offer.findings.map(room) == [(300, 250, 409), (114, 17, none), (324, 352, 478)]
  expect offer.is_cleared() and offer.quote == 58_600
}

test "the walls stay where they are when the turn changes" {
  turned = Entry { ..mill_curve, turn: :right }
  expect room(offer.examine(Model.standard.wagon(), turned.section())) == (-36, 167, none)
}

test "the tightest line that's allowed excludes the Long 80 everywhere" {
  offer = Offer(Model.long.wagon(), coil.route())
  expect offer.quote == 33_200 and offer.excluded().size == 30
  for finding in offer.findings { expect room(finding) == (-881, -359, -1_096) }
}

test "an entry can be had back from the section that's judged" (entry: Entry) {
  expect Entry.of(entry.section()) == entry
}
