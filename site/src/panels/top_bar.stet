// The page's title, its clock, and the buttons that run it.
import icons { Icon }
import ../rules/clock
import ../session { Speed }
import ../words
import ./help { HelpButton }
import ./new_pour { NewPourButton }

pub view TopBar() {
  live is_over = session.pour.is_over()

  <header>
    <hgroup>
      <h1>"Cooling a Giant Foundation"</h1>
      <p>"{session.pour.model.job.title} · 12 m wide, 4 m thick"</p>
    </hgroup>
    <div class="extras"><HelpButton/><NewPourButton class="ghost" label="New pour"/></div>
    <div class="transport">
      <p role="timer">{words.moment(session.pour.minute())}</p>
      <button class="primary run" disabled={@is_over} on.click={session.toggle_clock()}>
        if session.is_running {
          <Icon name={icons.pause}/>"Pause"
        } else {
          <Icon name={icons.play}/>"Run"
        }
      </button>
      <button disabled={@is_over} on.click={session.run_until(session.pour.minute() + clock.hour)}>
        "+1 h"
      </button>
      <div class="segmented" role="group" aria-label="Speed">
        for speed in Speed.all {
          <button aria-pressed={speed == session.speed} on.click={session.set_speed(speed)}>
            {speed.label}
          </button>
        }
      </div>
    </div>
  </header>
}
