// What a tab shows again after a reload. A new tab starts from the saved wagon and line, and from
// then on has its own, so two tabs can compare two wagons.
import json { Json }
import storage
import widgets/toasts
import ../proposal { Proposal }
import ../rules/own_line { OwnLine }
import ./saved_line
import ./saved_wagon

live proposal_slot = storage.slot("shown", saved_wagon.value, area: :session)
live own_slot = storage.slot("shown_own_line", saved_line.value, area: :session)

pub live proposal = @proposal_slot.value
pub live own = @own_slot.value

task report_unreadable {
  if saved_wagon.is_unreadable { apologize_for("wagon") }
  if saved_line.is_unreadable or @own_slot.is_unreadable { apologize_for("line") }
}

fn apologize_for(lost: Str) {
  toasts.show(
    "The {lost} that was saved in this browser can't be read, so it isn't shown.",
    kind: :error,
    duration: 0s,
  )
}

// They're kept apart, so that a slider's every move doesn't write the whole own line.
pub helper keep(shown: Proposal, shown_own: OwnLine) {
  live proposal_keeper = keep_in(@proposal_slot, shown)
  live own_keeper = keep_in(@own_slot, shown_own)
}

// A link loads another page in this tab, which keeps its own offer under the same keys. Back may
// then bring this page out of the browser's cache, still running, so it keeps its offer again.
helper keep_in<T: Json + Copy + Equal + Owned>(slot: storage.slot<T>, shown: T) {
  task follow {
    restart on shown

    loop {
      slot.set(shown)
      await Window.wait_for(["pageshow"])
    }
  }
}
