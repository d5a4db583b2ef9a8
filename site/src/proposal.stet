// A wagon and a line, as they're kept in the browser and sent in a link.
import json { Json }
import ./lines { Line }
import ./rules/wagon { Wagon }

// Reading one tests every rule of the wagon, so a link that was edited by hand can't break them.
pub data Proposal { line: Line, wagon: Wagon } where is_in_steps(wagon)

pub Proposal is Json

// The page shows tenths of a meter and of a tonne, so it would misreport anything finer.
fn is_in_steps(wagon: Wagon) -> Bool {
  claim result
    == (wagon.frame.length == wagon.frame.length.round_down(100)
      and wagon.frame.spacing == wagon.frame.spacing.round_down(100)
      and wagon.frame.height == wagon.frame.height.round_down(10)
      and every it in wagon.containers { it.weight == it.weight.round_down(100) })

  frame = wagon.frame
  frame.length % 100 == 0
    and frame.spacing % 100 == 0
    and frame.height % 10 == 0
    and wagon.containers.all(it => it.weight % 100 == 0)
}
