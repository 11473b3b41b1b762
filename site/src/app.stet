// A console over a curing concrete foundation. The rules are in rules/, and the state in
// session.stet.
import widgets/tooltips
import ./panels/controls { Controls }
import ./panels/top_bar { TopBar }
import ./panels/trouble { Trouble }
import ./scene/scene { Scene }

view Page() {
  <div class="console dark">
    <TopBar/>
    <main>
      <div class="instruments"><Scene/></div>
      <div class="desk"><Controls/><Trouble/></div>
    </main>
    <tooltips.Tooltips/>
  </div>
}
