// A configurator that runs a freight wagon along a line, to see whether it can be leased for it.
import icons { Icon }
import router
import widgets/shortcuts { Command }
import widgets/tabs
import widgets/toasts
import widgets/tooltips
import ./clipboard { BrowserCopier, Copier }
import ./design
import ./drawing/patterns { Patterns }
import ./edits
import ./fleet { Model }
import ./lines { Line }
import ./sharing
import ./trial
import ./typing
import ./views/fleet_page { FleetPage }
import ./views/frame_controls { BogieControls, DeckControls }
import ./views/line_page { LinePage }
import ./views/load_controls { LoadControls }
import ./views/load_page { LoadPage }
import ./views/offer_sheet { OfferSheet }
import ./views/summary { Summary }
import ./views/trial_run { TrialRun }

with Copier = BrowserCopier {}

table Screen | label: Str {
  trial_run  | "Trial run"
  loading    | "Loading"
  fleet      | "Fleet"
  offer      | "Offer sheet"
  line       | "Edit line"
}

var screen = Screen.trial_run

// A gesture or typing can't outlast the screen that it began on.
fn show(next: Screen) {
  design.drop_preview()
  typing.leave_field()
  @screen = next
}

// A link that differs from the address only after its # doesn't load the page again.
task open_link {
  restart on router.fragment()

  if not sharing.follow_link() { return }
  trial.visit_tightest()
  show(:offer)
}

fn try_model(model: Model) {
  edits.change_wagon(model.wagon())
  trial.visit_tightest()
  show(:trial_run)
  Window.focus("run")
}

type Shortcut = undo | redo

const commands = [
  Command { id: Shortcut.undo, label: "Undo", keys: "mod+z" },
  Command { id: Shortcut.redo, label: "Redo", keys: "mod+shift+z" },
]

view Page() {
  var listener = shortcuts.Listener()

  fn hear(key: KeyEvent) {
    shortcut = @listener.press(key, commands) else return
    match shortcut {
      :undo => edits.undo()
      :redo => edits.redo()
    }
  }

  // A canceled touch never reports its end, so whatever it was previewing is dropped here.
  <div class="app" on.keydown={hear(event)} on.pointercancel={design.drop_preview()}>
    <Patterns/>
    <Header/>
    <aside aria-label="The wagon">
      <DeckControls/>
      <BogieControls/>
      <LoadControls/>
    </aside>
    <main>
      <div class="main-bar">
        <Summary/>
        <tabs.Tabs
          id="screens"
          aria-label="Screens"
          items={Screen.all}
          selected={@screen}
          on.select={show(value)}
        >
          view label(item) { {item.label} }
        </tabs.Tabs>
      </div>
      <tabs.Panel id="screens" class="screen">
        match @screen {
          :trial_run => <TrialRun/>
          :loading => <LoadPage/>
          :fleet => <FleetPage on.choose={try_model(value)}/>
          :offer => <OfferSheet/>
          :line => <LinePage/>
        }
      </tabs.Panel>
    </main>
    <toasts.ToastList/>
    <tooltips.Tooltips/>
  </div>
}

view Header() {
  <header class="top-bar">
    <h1><Icon name={icons.train_track}/>"Freight Wagon for a Route"</h1>
    <div class="segmented" role="group" aria-label="Line">
      for line in Line.all {
        route = line.route(design.own)
        <button
          class.own={line == :own}
          aria-pressed={line == design.line}
          data-tip={route.summary}
          on.click={design.choose_line(line)}
        >
          if line == :own { <Icon name={icons.pencil}/> }
          <span>{route.name}</span>
        </button>
      }
    </div>
    <p class="pitch">
      "A long wagon cuts in at its middle and swings out at its ends. Change it until every section is green."
    </p>
    <div class="history">
      <button
        class="ghost icon"
        aria-label="Undo"
        data-tip="Undo"
        disabled={not edits.can_undo}
        on.click={edits.undo()}
      >
        <Icon name={icons.undo_2}/>
      </button>
      <button
        class="ghost icon"
        aria-label="Redo"
        data-tip="Redo"
        disabled={not edits.can_redo}
        on.click={edits.redo()}
      >
        <Icon name={icons.redo_2}/>
      </button>
    </div>
  </header>
}
