// Who crosses, and how the crossing is going.
import icons { Icon }
import ../crossing/party { Party }
import ../state/workshop

pub view Crossing() {
  live can_send = workshop.trial.can_send()

  <section>
    <h2>"Who crosses"</h2>
    <div class="segmented parties" role="group" aria-label="Who crosses">
      for party in Party.all {
        <button
          aria-label={party.label}
          aria-pressed={workshop.party == party}
          on.click={workshop.choose_party(party)}
        >
          {party.label}
          <small>"{party.kilograms().to_fixed(0)} kg"</small>
        </button>
      }
    </div>
    <button class="primary" disabled={not @can_send} on.click={workshop.send()}>
      <Icon name={icons.footprints}/>
      {workshop.send_label}
    </button>
    <p class="progress" role="status">{news()}</p>
  </section>
}

fn news() -> Text {
  subject = workshop.party.subject
  is_return = workshop.trial.goal() == :left
  if workshop.design.rigging.ropes.is_empty() { return "There's no way across yet." }
  match workshop.stage {
    :settling => "The ropes are finding their curve…"
    :thickening => "Twisting in strands where they're needed…"
    :ready if workshop.route is none =>
      "There's no way across yet. Ropes have to join the two cliffs, above the river."
    :ready if workshop.weaves.any(weave => weave.style == :walkway) =>
      "The easiest way misses the walkway, but {subject} is willing to try the bare rope."
    :ready => "There's no walkway, but {subject} is willing to try the bare rope."
    :crossing if is_return => "Here comes {subject}. Ropes redden as they take the weight."
    :crossing => "There goes {subject}. Ropes redden as they take the weight."
    :arrived if is_return => "It held, and {subject} is safely back."
    :arrived => "It held, and {subject} is safely across."
    :too_low => "Their weight would take the ropes into the river, so nobody will cross."
    :unsolved => "There's no saying what these ropes would have to carry, so nobody will cross."
  }
}
