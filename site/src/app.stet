// Ropes Find Their Curve: sketch lines across a gorge, and they hang as grass ropes.
import widgets/toasts
import widgets/tooltips
import ./state/commands
import ./views/crossing { Crossing }
import ./views/guide { Hint }
import ./views/loads { Loads }
import ./views/stage { Stage }
import ./views/toolbar { Toolbar }

view Page() {
  <div class="page" on.keydown={commands.press(event)}>
    <hgroup>
      <h1>"Ropes Find Their Curve"</h1>
      <p>"Sketch sagging lines across the gorge, and they hang as twisted grass."</p>
    </hgroup>
    <main>
      <Toolbar/>
      <div class="frame"><Stage/></div>
      <Hint/>
    </main>
    <aside>
      <Crossing/>
      <Loads/>
    </aside>
    <toasts.ToastList/>
    <tooltips.Tooltips/>
  </div>
}
