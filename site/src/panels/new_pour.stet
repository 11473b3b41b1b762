// The button and the dialog for starting again.
import icons { Icon }
import widgets/dialog
import ../charts/trial
import ../rules/jobs { Job, climate_of, mix_of }
import ../session

pub view NewPourButton(label: Str, ...button) {
  var is_choosing = false

  fn open() {
    session.pause()
    @is_choosing = true
  }

  fn choose(job: Job) {
    session.start(job)
    trial.clear()
    @is_choosing = false
  }

  <button on.click={open()} ...>
    <Icon name={icons.rotate_ccw}/><span class="label">{label}</span>
  </button>
  if @is_choosing {
    <dialog.Dialog aria-label="New pour" on.close={@is_choosing = false}>
      <div class="stack">
        <h2>"Start a new pour"</h2>
        <p class="muted">"It replaces this pour and its logbook. Your limits are kept."</p>
        for job in Job.all {
          <button class="job" aria-label={job.title} on.click={choose(job)}>
            <b>{job.title}</b>
            <span>{job.story}</span>
            <small>
              "Air about {climate_of(job).mean_air.to_fixed(0)} °C · concrete placed at {mix_of(job).placed_at.to_fixed(0)} °C"
            </small>
          </button>
        }
        <button class="ghost" autofocus on.click={@is_choosing = false}>"Keep this one"</button>
      </div>
    </dialog.Dialog>
  }
}
