// The trace that looser limits leave, which the logbook and the report both show.
import ../session

pub view ClearedMinutes() {
  live minutes = session.pour.logbook.cleared

  if @minutes > 0 {
    <p class="outside">
      "{@minutes.with_commas()} min broke the limits in force at the time, and break none of today's."
    </p>
  }
}
