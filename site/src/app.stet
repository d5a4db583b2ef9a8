// A configurator that runs a freight wagon along a line, to see whether it can be leased for it.
import icons { Icon }
import ./design
import ./drawing/end_view { EndView }
import ./drawing/patterns { Patterns }
import ./drawing/top_view { TopView }
import ./lines { Line }
import ./trial
import ./views/run_bar { RunBar, SectionStrip }
import ./views/section_card { SectionCard }

view Page() {
  <div class="app">
    <Patterns/>
    <Header/>
    <main>
      <SectionStrip/>
      <section class="panel stage">
        <TopView/>
        <RunBar/>
      </section>
      <div class="close-ups">
        <EndView side={:inside} title="At the middle" room={trial.finding.clearance.middle}/>
        <EndView side={:outside} title="At the ends" room={trial.finding.clearance.ends}/>
        <SectionCard/>
      </div>
    </main>
  </div>
}

view Header() {
  <header class="top-bar">
    <h1><Icon name={icons.train_track}/>"Freight Wagon for a Route"</h1>
    <div class="segmented" role="group" aria-label="Line">
      for line in Line.all {
        <button aria-pressed={line == design.line} on.click={design.choose_line(line)}>
          {line.route().name}
        </button>
      }
    </div>
  </header>
}
