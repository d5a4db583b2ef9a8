// A wagon and a line, as they're kept in the browser and sent in a link.
import codec
import json { Json }
import ./lines { Line }
import ./rules/container { Kind }
import ./rules/frame { Bogie, Frame, Height, Length }
import ./rules/loading { Direction }
import ./rules/own_line { OwnLine }
import ./rules/route { Route }
import ./rules/spacing
import ./rules/wagon { Wagon }

// Reading one tests every rule of the wagon, so a link that was edited by hand can't break them.
pub data Proposal { line: Line, wagon: Wagon } where is_in_steps(wagon)

pub Proposal is Json

// A link to an offer on the own line has to carry that line.
pub data OwnProposal { own: OwnLine, wagon: Wagon } where is_in_steps(wagon)

pub OwnProposal is Json

// This has nothing that a mail program would take for the end of a link.
pub fn OwnProposal.pack(self) -> Text { codec.base64_url(json.encode(self)) }

pub fn OwnProposal.unpack(text: Str) -> OwnProposal? {
  bytes = try codec.from_base64_exact(text, codec.base64_url_safe)
  json.try_decode<OwnProposal>(try bytes.utf8())
}

// An own line comes back from storage, or from a link, just as it went in.
pub proof fn own_line_comes_back(sent: OwnProposal) {
  claim json.try_decode<OwnLine>(json.encode(sent.own)) == sent.own
  claim OwnProposal.unpack(sent.pack()) == sent
}

// The page shows tenths of a meter and of a tonne, so it would misreport anything finer.
fn is_in_steps(wagon: Wagon) -> Bool {
  claim result
    == (wagon.frame.length == wagon.frame.length.round_down(100)
      and wagon.frame.spacing == wagon.frame.spacing.round_down(100)
      and wagon.frame.height == wagon.frame.height.round_down(10)
      and every it in wagon.containers { it.weight == it.weight.round_down(100) })

  frame = wagon.frame
  frame.length % 100 == 0
    and frame.spacing % 100 == 0
    and frame.height % 10 == 0
    and wagon.containers.all(it => it.weight % 100 == 0)
}

// A Proposal is made after every change, so one that left the steps would stop the page. None does,
// as long as the sliders move in those steps.
pub proof fn frame_changes_stay_in_steps(
  wagon: Wagon,
  length: Length,
  height: Height,
  wanted: Int,
  bogie: Bogie,
) {
  require is_in_steps(wagon) and length % 100 == 0 and height % 10 == 0 and wanted % 100 == 0
  claim is_in_steps(loading.reframe(wagon, wagon.frame.with_length(length)))
  claim is_in_steps(loading.reframe(wagon, Frame { ..wagon.frame, height, bogie }))
  claim is_in_steps(spacing.respace(wagon, wanted))
}

pub proof fn load_changes_stay_in_steps(
  wagon: Wagon,
  kind: Kind,
  index: Int,
  weight: Int,
  center: Int,
  direction: Direction,
  route: Route,
) {
  require is_in_steps(wagon) and weight % 100 == 0 and center.abs() <= 1_000_000
  claim if loading.add(wagon, kind) is some(it) { is_in_steps(it) }
  claim is_in_steps(loading.balance(wagon, route))
  claim if 0 <= index < wagon.containers.size {
    is_in_steps(loading.remove(wagon, index))
      and is_in_steps(loading.reweigh(wagon, index, weight))
      and is_in_steps(loading.move(wagon, index, center))
      and if loading.nudge(wagon, index, direction) is some(it) { is_in_steps(it) }
  }
}
