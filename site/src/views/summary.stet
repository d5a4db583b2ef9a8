// The answer, in one line that's always in sight.
import icons { Icon }
import ../design
import ../format
import ../rules/offer { Offer }

pub fn headline(offer: Offer) -> Text {
  if offer.is_cleared() { return "Cleared for the whole line" }
  "{offer.excluded().size} of {offer.findings.size.with_noun("section")} excluded"
}

pub view Summary() {
  live offer = design.offer
  live load = design.wagon.payload()

  <div class="summary">
    <p class="headline" class.fails={not @offer.is_cleared()} role="status">
      <Icon name={if @offer.is_cleared() { icons.circle_check } else { icons.triangle_alert }}/>
      {headline(@offer)}
    </p>
    <dl>
      <div><dt>"Quoted payload"</dt><dd>{format.limit(@offer.quote)}</dd></div>
      <div>
        <dt>"On board"</dt><dd class.fails={@load > @offer.quote}>{format.load(@load)}</dd>
      </div>
    </dl>
  </div>
}
