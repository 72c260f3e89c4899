// Ropes Find Their Curve: sketch lines across a gorge, and they hang as grass ropes.
import widgets/toasts
import ./views/stage { Stage }
import ./views/toolbar { Toolbar }

view Page() {
  <div class="page">
    <main>
      <Toolbar/>
      <div class="frame"><Stage/></div>
    </main>
    <aside>
      <h1>"Ropes Find Their Curve"</h1>
    </aside>
    <toasts.ToastList/>
  </div>
}
