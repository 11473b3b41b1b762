// Suggesting a water plan, between frames, and putting it in place of hers.
import widgets/dialog
import widgets/toasts
import ./rules/saving { SavedPour }
import ./rules/suggestion { Suggestion }
import ./session

pub live hindrance = suggestion.hindrance(session.advice, session.pour.model.conditions)

// That no water will do is only said of the very pour that it was found for.
var no_water_for: SavedPour? = none
pub live will_no_water_do = @no_water_for == saving.save(session.pour)

pub action suggest_plan() {
  skip if running

  session.pause()
  asked_of = saving.save(session.pour)
  var suggested = Suggestion(session.pour)
  while not suggested.is_over() {
    _ = await Window.next_frame()
    if has_moved_on(asked_of) { return give_up() }
    suggested.go_on(session.search_steps_a_frame)
  }

  if suggested.stage == :no_water_will_do {
    @no_water_for = asked_of
    return
  }

  if not asked_of.plan.is_empty() {
    is_sure = await dialog.confirm(
      "Replace your plan?",
      detail: "The suggestion takes the place of your steps, and sets the water to {suggested.model.conditions.water} °C now.",
      accept: "Replace it",
      decline: "Keep mine",
      is_destructive: true,
    )
    if not is_sure { return }
  }

  if has_moved_on(asked_of) { give_up() } else { session.take_up(suggested) }
}

// A plan is only known to be safe for the pour that it was worked out for.
fn has_moved_on(asked_of: SavedPour) -> Bool {
  session.is_running or saving.save(session.pour) != asked_of
}

fn give_up() {
  toasts.show("No plan was suggested, since the pour changed meanwhile.")
}
