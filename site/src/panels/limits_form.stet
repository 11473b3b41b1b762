// The form in which she sets her limits.
import ../rules/limits { CoolestLimit, HottestLimit, Limits, SpreadLimit, StrengthLimit }
import ../session

pub view LimitsForm(limits: Limits) {
  var spread: SpreadLimit? = limits.spread
  var hottest: HottestLimit? = limits.hottest
  var coolest: CoolestLimit? = limits.coolest
  var strength: StrengthLimit? = limits.strength

  fn entered() -> Limits? {
    Limits {
      spread: try @spread,
      hottest: try @hottest,
      coolest: try @coolest,
      strength: try @strength,
    }
  }

  <form
    class="panel"
    on.submit={if entered() is some(chosen) { session.apply(:set_limits(chosen)) }}
  >
    <h2>"Your limits"</h2>
    <div class="fields">
      <label>"Largest spread, °C" <input inputmode="numeric" required value={edit @spread}/></label>
      <label>"Hottest, °C" <input inputmode="numeric" required value={edit @hottest}/></label>
      <label>"Coolest, °C" <input inputmode="numeric" required value={edit @coolest}/></label>
      <label>
        "Strength needed, MPa" <input inputmode="numeric" required value={edit @strength}/>
      </label>
    </div>
    <small class="muted">
      "The whole record is judged again by new limits. The strength is what's needed to uncover. "
      "Limits are judged at the four sensors. Other places can be several degrees cooler."
    </small>
    <div class="row">
      <button disabled={entered() == limits}>"Apply limits"</button>
      if entered() != limits { <small class="warning">"Not applied yet"</small> }
    </div>
  </form>
}
