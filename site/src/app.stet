// The page: the lake fills the window, and the panels lie over its corners.
import widgets/tooltips { Tooltips }
import ./life/world { World }
import ./page/almanac { Almanac, Happenings }
import ./page/controls { Toolbar }
import ./page/display
import ./page/flags { Flags }
import ./page/painter
import ./page/scoreboard { Scoreboard }
import ./page/session
import ./page/spyglass { Spyglass }
import ./page/surface { Surface }
import ./rules/pigment { Ledger }

// Nothing on the page adds pigment but the viewer's brush, or starts the ledger afresh.
claim never uses Ledger.paint except [painter.carry_out_orders]
claim never uses Ledger.new except [World.new]

// Nothing else retires a ground either, which is the only way that a unit changes grounds.
claim never uses Ledger.retire except [painter.carry_out_orders]

// Nor does anything else take pigment away.
claim never uses Ledger.unpaint except [painter.carry_out_orders]

view Page() {
  <main class="dark" on.keydown={controls.press(event)} on.pointermove={surface.move(event)}>
    <Surface/>
    if session.latest_census is some(census) { <Flags flags={census.flags}/> }
    <div class="left-edge">
      <header class="title">
        <h1>"Earning the Pink"</h1>
        if session.latest_census is some(census) {
          if census.painted == 0 { <p>"Drag across the shallows to paint algae."</p> }
          <Happenings census={census}/>
        }
      </header>
      if session.latest_census is some(census) {
        <Scoreboard rows={census.grounds}/>
        <Almanac census={census}/>
      }
    </div>
    if display.status == :no_gpu {
      <p class="no-gpu">"This page needs WebGPU."</p>
    } else {
      <Toolbar/>
      <Spyglass/>
    }
    <Tooltips/>
  </main>
}
