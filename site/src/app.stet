// The page: the lake fills the window, and the panels lie over its corners.
import widgets/tooltips { Tooltips }
import ./page/controls { Toolbar }
import ./page/session
import ./page/surface { Surface }

view Page() {
  <main class="dark" on.keydown={controls.press(event)}>
    if session.has_gpu != false { <Surface/> }
    <header class="title">
      <h1>"Earning the Pink"</h1>
    </header>
    if session.has_gpu == false {
      <p class="no-gpu">"This page needs WebGPU."</p>
    } else {
      <Toolbar/>
    }
    <Tooltips/>
  </main>
}
