// How the pour went. This takes the place of the controls when the watch is over.
import ../rules/diary { first_weak_uncovering }
import ../rules/logbook { Logbook }
import ../sentences
import ../session
import ../words
import ./cleared_minutes { ClearedMinutes }
import ./new_pour { NewPourButton }

pub view Report() {
  live tally = session.pour.logbook.tally
  live limits = session.pour.limits()
  live records = session.pour.logbook.records()

  <section class="panel report">
    <h2>"The watch is over"</h2>
    <Headline logbook={session.pour.logbook}/>
    if first_weak_uncovering(session.pour) is some(weak) {
      <p class="outside">"Uncovered on {words.moment(weak.minute)} {sentences.how_weak(weak)}."</p>
    }
    <ClearedMinutes/>
    <p class="muted">
      "Today's limits: spread {@limits.spread} °C, hottest {@limits.hottest} °C, coolest {@limits.coolest} °C."
    </p>
    if session.coming_breach is some(breach) {
      <p class="warning">
        "Forecast for the next three days: {sentences.breaches(breach.finding, @limits)}."
      </p>
    }
    <dl>
      <div>
        <dt>"Uncovered"</dt>
        <dd>{session.pour.uncovered_since().map(words.moment) else "Not yet"}</dd>
      </div>
      <div><dt>"Hottest recorded"</dt><dd>{words.degrees_if_known(@records.hottest)}</dd></div>
      <div>
        <dt>"Largest spread recorded"</dt>
        <dd>{words.degrees_if_known(@records.largest_spread)}</dd>
      </div>
      <div>
        <dt>"Weakest concrete"</dt>
        <dd>"{words.tenths(session.pour.logbook.maturity.weakest_strength())} MPa"</dd>
      </div>
      <div><dt>"Outside limits"</dt><dd>{words.duration(@tally.outside)}</dd></div>
      <div><dt>"Gaps"</dt><dd>{words.duration(@tally.gap)}</dd></div>
    </dl>
    <NewPourButton class="primary" label="Try another pour"/>
  </section>
}

view Headline(logbook: Logbook) {
  match logbook.outcome() {
    :broken => {
      <h3 class="outside">"The limits were broken"</h3>
      <p>"The concrete may have cracked or been harmed. The logbook says when."</p>
    }
    :broken_earlier => {
      <h3 class="outside">"Earlier limits were broken"</h3>
      <p>"The limits have been loosened since. The diary says when."</p>
    }
    :has_gaps => {
      <h3 class="gap">"The record has gaps"</h3>
      <p>"While a sensor was out, nobody can say that the limits were kept."</p>
    }
    :all_within => {
      <h3 class="within">"Every minute was within limits"</h3>
      <p>"All four sensors worked throughout, and none of them saw a breach."</p>
    }
  }
}
