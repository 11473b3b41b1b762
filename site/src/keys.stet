// The keyboard's shortcuts.
import widgets/shortcuts { Command }
import ./rules/clock
import ./session

pub type Shortcut = run_or_pause | next_hour | lay_blanket | lift_blanket

pub const commands: List<Command<Shortcut>> = [
  Command { id: :run_or_pause, label: "Run or pause", keys: "p" },
  Command { id: :next_hour, label: "Go on an hour", keys: "h" },
  Command { id: :lay_blanket, label: "Lay a blanket", keys: "b" },
  Command { id: :lift_blanket, label: "Lift a blanket", keys: "l" },
]

var listener = shortcuts.Listener()

pub fn press(event: KeyEvent) {
  shortcut = @listener.press(event, commands) else return
  if session.pour.is_over() { return }
  match shortcut {
    :run_or_pause => session.toggle_clock()
    :next_hour => session.run_until(session.pour.minute() + clock.hour)
    :lay_blanket => session.lay_blanket()
    :lift_blanket => session.lift_blanket()
  }
}
