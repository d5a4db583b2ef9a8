// The answer, in one line that's always in sight.
import icons { Icon }
import ../design
import ../format
import ../rules/offer { Offer }

pub fn headline(quote: Offer) -> Text {
  if quote.is_cleared() { return "Cleared for the whole line" }
  "{quote.excluded().size} of {quote.findings.size.with_noun("section")} excluded"
}

pub view Summary() {
  live quote = design.quote
  live load = design.wagon.payload()

  <div class="summary">
    <p class="headline" class.fails={not @quote.is_cleared()} role="status">
      <Icon name={if @quote.is_cleared() { icons.circle_check } else { icons.triangle_alert }}/>
      {headline(@quote)}
    </p>
    <dl>
      <div><dt>"Quoted payload"</dt><dd>{format.limit(@quote.payload)}</dd></div>
      <div>
        <dt>"On board"</dt><dd class.fails={@load > @quote.payload}>{format.load(@load)}</dd>
      </div>
    </dl>
  </div>
}
