// How the concrete stands against the limits now, and whether that's forecast to last.
import ../rules/limits { Finding, Limits, Verdict }
import ../rules/remedies
import ../rules/sensors { extremes }
import ../sentences
import ../session
import ../words

table verdict_label(verdict: Verdict) -> Str {
  :within  => "Within limits"
  :outside => "Outside limits"
  :gap     => "Gap in the record"
}

pub view Status() {
  live limits = session.pour.limits()
  live finding = session.pour.finding()

  // With a sensor out, the others can't say what the true extremes are.
  live range = if @finding.verdict() == :gap { none } else { extremes(session.pour.sample()) }

  <section class="panel" aria-label="Status">
    <p role="status" class="verdict {@finding.verdict().name}">
      {verdict_label(@finding.verdict())}
    </p>
    <dl class="figures">
      <Figure
        name="Spread"
        value={@range?.spread()}
        limit="≤ {@limits.spread}"
        is_past={@finding.is_too_uneven}
      />
      <Figure
        name="Hottest"
        value={@range?.hottest}
        limit="≤ {@limits.hottest}"
        is_past={@finding.is_too_hot}
      />
      <Figure
        name="Coolest"
        value={@range?.coolest}
        limit="≥ {@limits.coolest}"
        is_past={@finding.is_too_cold}
      />
    </dl>
    <HeadsUp finding={@finding} limits={@limits}/>
  </section>
}

view HeadsUp(finding: Finding, limits: Limits) {
  <p class="heads-up">
    if finding.verdict() != :within {
      <span>"{sentences.capitalized(sentences.trouble(finding, limits))}."</span>
    } else if session.coming_breach is some(breach) {
      <span class="warning">
        "Forecast: {sentences.breaches(breach.finding, limits)} by {words.moment(breach.minute)}."
      </span>
    } else {
      "Forecast: no breach on these settings."
    }
    if finding.verdict() != :gap and session.coming_breach is some(breach) {
      if remedies.hint_for(breach, session.pour) is some(hint) {
        " " <b>{sentences.what_to_try(hint)}</b>
      }
    }
  </p>
}

view Figure(name: Str, value: Int?, limit: Str, is_past: Bool) {
  <div class.outside={is_past}>
    <dt>"{name} "<small>{limit}</small></dt>
    <dd>{words.degrees_if_known(value)}</dd>
  </div>
}
