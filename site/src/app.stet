// A console over a curing concrete foundation. The rules are in rules/, and the state in
// session.stet.
import widgets/dialog
import widgets/floating
import widgets/toasts
import widgets/tooltips
import ./charts/charts { Charts }
import ./keys
import ./panels/advice { Advice }
import ./panels/controls { Controls }
import ./panels/limits_form { LimitsForm }
import ./panels/logbook_panel { LogbookPanel }
import ./panels/report { Report }
import ./panels/status { Status }
import ./panels/strength { Strength }
import ./panels/top_bar { TopBar }
import ./panels/trouble { Trouble }
import ./panels/water_plan { WaterPlan }
import ./rules/pour { Pour }
import ./rules/saving
import ./rules/suggestion { Suggestion }
import ./rules/uncovering { Search }
import ./rules/what_if
import ./scene/scene { Scene }
import ./session
import ./suggesting

// The pour is changed, and the search moved on, only through the session's functions that are
// proved to leave the forecast and the search up to date. `restore` makes the pour that the page
// opens with, and a suggestion has a search of its own.
claim never uses Pour.new except [session.start, saving.restore]
claim never uses Pour.apply except [session.apply]
claim never uses Pour.set_plan except [session.set_plan, saving.restore]
claim never uses Pour.redo except [saving.restore]
claim never uses Pour.step except [session.step_until, session.start, saving.restore]
claim never uses Search.test_next except [session.search_a_while, Suggestion.go_on]

// A suggestion is only taken up by the action that checks that it's still for this pour.
claim never uses session.take_up except [suggesting.suggest_plan]

// These are only for proofs.
claim never uses what_if.left_until
claim never uses what_if.carried_on
claim never uses what_if.followed_until

view Page() {
  <div class="console dark" on.keydown={keys.press(event)}>
    <TopBar/>
    <main>
      <div class="instruments"><Scene/><Charts/></div>
      <div class="desk">
        if session.pour.is_over() { <Report/> } else { <Status/><Advice/><Controls/><Trouble/> }
      </div>
      <WaterPlan/>
      <div class="records">
        <LogbookPanel/><Strength/><LimitsForm limits={session.pour.limits()}/>
      </div>
    </main>
    <dialog.ConfirmDialog/>
    <toasts.ToastList/>
    <tooltips.Tooltips placement={floating.Placement { side: :top, align: :center }}/>
  </div>
}
