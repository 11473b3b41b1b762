// Whether to uncover the concrete, and if not, when.
import ../rules/clock { last_forecast_day }
import ../sentences
import ../session
import ../words

pub view Advice() {
  <section
    class="panel advice"
    class.ready={session.advice == :uncover}
    aria-label="Advice"
    tabindex="-1"
  >
    match session.advice {
      :uncover => {
        <h3>"Ready to uncover"</h3>
        <p>
          "Without blankets, the forecast stays within your limits through day {last_forecast_day}, {proviso()}."
        </p>
        <button class="primary" on.click={session.apply(:set_blankets(0))}>
          "Lift all the blankets"
        </button>
      }
      :keep_covered(obstacle) => {
        <h3>"Keep it covered"</h3>
        <p>{sentences.why_keep_covered(obstacle, session.pour.limits())}</p>
        <Earliest/>
      }
      :repair_sensors => {
        <h3>"Keep it covered"</h3>
        <p>{sentences.why_no_advice}</p>
      }
      :already_uncovered => <Uncovered/>
      :too_late => <h3>"The watch is over"</h3>
    }
  </section>
}

// A forecast supposes that nothing more changes, and so that a failed pump isn't repaired.
fn proviso() -> Str {
  if session.pour.model.conditions.has_pump_failed {
    "if the pump stays out"
  } else if session.pour.model.plan.is_empty() {
    "if the water stays as it is"
  } else {
    "if the water follows your plan"
  }
}

view Earliest() {
  live minute = session.search.model.minute
  live is_breach_first = session.coming_breach is some(breach) and breach.minute <= @minute

  <div class="earliest" aria-busy={session.search.progress == :testing}>
    <p>
      <small>"Earliest time to uncover "</small>
      match session.search.progress {
        :testing => <b class="muted">"Testing day {@minute / clock.day + 1}…"</b>
        :found => <b class={if @is_breach_first { "warning" } else { "within" }}>
          {words.moment(@minute)}
        </b>
        :out_of_time => <b class="warning">"None by the end of day {clock.watched_days}"</b>
      }
    </p>
    if session.search.progress == :found {
      <SkipButton label="Skip ahead" minute={@minute}/>
      if @is_breach_first {
        <p class="warning caveat">"The limits break before then."</p>
      }
    }
  </div>
}

view Uncovered() {
  <h3>"Uncovered"</h3>
  <p>
    if session.pour.finding().verdict() == :gap {
      "While a sensor is out, nobody can say that the bare concrete keeps your limits."
    } else if session.coming_breach is none {
      "The bare concrete is forecast to stay within your limits through day {last_forecast_day}, {proviso()}."
    } else {
      "The bare concrete won't stay within your limits on these settings. Blankets can be laid again."
    }
  </p>
  <SkipButton label="Skip to the end" minute={clock.end_of_watch}/>
}

const double_click_ms = 500.0

// The second half of a double click would run on through the breach that the first stopped at.
view SkipButton(label: Str, minute: Int) {
  var last_click: F64? = none

  // Not every browser counts taps, so their times are compared too. A key's count is 0.
  fn press(click: PointerEvent) {
    is_quick = @last_click is some(last) and click.time_stamp - last < double_click_ms
    is_repeat = click.click_count > 1 or (click.click_count == 1 and is_quick)
    @last_click = click.time_stamp
    if not is_repeat { session.run_until(minute) }
  }

  <button on.click={press(event)}>{label}</button>
}
