// A console over a curing concrete foundation. The rules are in rules/, and the state in
// session.stet.
import ./panels/top_bar { TopBar }
import ./scene/scene { Scene }

view Page() {
  <div class="console dark">
    <TopBar/>
    <main>
      <div class="instruments"><Scene/></div>
    </main>
  </div>
}
