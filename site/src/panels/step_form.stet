// The form in which she adds a step to the water plan.
import ../rules/clock
import ../rules/model { LitersAMinute, WaterDegrees }
import ../rules/plan { StepTime, WaterStep }
import ../session

table Refusal | reason: Str {
  bad_day     | "The day must be a whole number."
  bad_hour    | "The hour must be a whole number from 0 to 23."
  bad_flow    | "The flow must be a whole number from 0 to 40."
  bad_water   | "The temperature must be a whole number from 5 to 40."
  too_early   | "A step must be later than now."
  too_late    | "A step can be no later than Day 14, 23:00."
}

// The fields as she has typed them.
data Entry { day: Text = "", hour: Text = "8", flow: Text = "", water: Text = "" }

fn read_step(entry: Entry) -> WaterStep {
  day = whole_number(entry.day) else fail Refusal.bad_day
  hour = whole_number(entry.hour) else fail Refusal.bad_hour
  flow = whole_number(entry.flow) else fail Refusal.bad_flow
  water = whole_number(entry.water) else fail Refusal.bad_water
  if not (0 <= hour < 24) { fail Refusal.bad_hour }
  if day < 1 { fail Refusal.too_early }
  if day > clock.watched_days { fail Refusal.too_late }
  WaterStep {
    minute: StepTime((day - 1) * clock.day + hour * clock.hour),
    flow: LitersAMinute.of(flow) else fail Refusal.bad_flow,
    water: WaterDegrees.of(water) else fail Refusal.bad_water,
  }
}

fn whole_number(text: Str) -> Int? { text.trim().to_int() }

// Returns why not, if it's refused.
fn add_step(entry: Entry) -> Refusal? {
  step = read_step(entry) catch refusal { return refusal }
  if session.set_plan(session.pour.model.plan.with_step(step)) { none } else { :too_early }
}

pub view StepForm() {
  var entry = Entry {}
  var refusal: Refusal? = none

  <form aria-label="New step" on.submit={@refusal = add_step(@entry)} on.input={@refusal = none}>
    <div class="fields">
      <label>"Day" <input inputmode="numeric" value={edit @entry.day}/></label>
      <label>"Hour" <input inputmode="numeric" value={edit @entry.hour}/></label>
      <label>"Flow, L/min" <input inputmode="numeric" value={edit @entry.flow}/></label>
      <label>"Water, °C" <input inputmode="numeric" value={edit @entry.water}/></label>
    </div>
    <button disabled={session.pour.is_over()}>"Add step"</button>
    if @refusal is some(refusal) { <p role="alert" class="outside">{refusal.reason}</p> }
  </form>
}
