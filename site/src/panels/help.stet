// The button and the dialog that explain the page.
import icons { Icon }
import widgets/dialog
import widgets/shortcuts
import ../keys
import ../session

pub view HelpButton() {
  var is_open = false

  fn open() {
    session.pause()
    @is_open = true
  }

  <button class="ghost" on.click={open()}>
    <Icon name={icons.info}/><span class="label">"How it works"</span>
  </button>
  if @is_open {
    <dialog.Dialog class="help" aria-label="How it works" on.close={@is_open = false}>
      <div class="stack">
        <h2>"How it works"</h2>
        <Explanation/>
        <shortcuts.Sheet commands={keys.commands}/>
        <button class="primary" on.click={@is_open = false}>"Back to the pour"</button>
      </div>
    </dialog.Dialog>
  }
}

view Explanation() {
  <p>
    "Cement gives off heat as it hardens, and four meters of concrete holds that heat for weeks. "
    "If one part gets much cooler than another, it shrinks against the rest and can crack. "
    "The difference between the hottest sensor and the coolest is the " <b>"spread"</b>
    ", and cracks are drawn as a warning while it's over your limit."
  </p>
  <ul>
    <li><b>"Blankets"</b> " keep the faces warm, but hold the heat in."</li>
    <li>
      <b>"Water"</b>
      " draws heat from the core. If it's too cold, it chills the concrete around the pipes, "
      "so lower it a few degrees each day."
    </li>
    <li>
      <b>"The water plan"</b>
      " moves the sliders at times that you choose, and every forecast follows it."
    </li>
    <li>
      <b>"The thin lines"</b> " on the charts are the forecast, if nothing is changed. "
      "The clock stops by itself at a new breach, and when it's time to uncover."
    </li>
    <li>
      <b>"On the charts,"</b> " ← and → move by three hours, and ↑ and ↓ by one. "
      "Enter tries uncovering at that time."
    </li>
  </ul>
  <p class="muted">
    "This is a simplified model to learn from, and not one to design a real pour with."
  </p>
}
