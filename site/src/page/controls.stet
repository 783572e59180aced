// The toolbar and the keyboard.
import icons { Icon }
import extra/gestures
import extra/zoomable/buttons
import widgets/shortcuts { Command }
import ./camera
import ./guide { Guide }
import ./light
import ./painter
import ./session
import ./spyglass
import ./surface

type Action = paint | dab | undo | look | pick | follow | light | pause | hurry | explain

const commands = [
  Command { id: Action.paint, label: "Paint algae", keys: "b" },
  Command { id: Action.dab, label: "Paint in the middle of the view", keys: "a" },
  Command { id: Action.undo, label: "Undo the last stroke", keys: "u" },
  Command { id: Action.look, label: "Look around", keys: "l" },
  Command { id: Action.pick, label: "Follow the bird in the middle of the view", keys: "f" },
  Command { id: Action.follow, label: "Follow another bird", keys: "n" },
  Command { id: Action.light, label: "Light the next feeding ground", keys: "g" },
  Command { id: Action.pause, label: "Pause", keys: "p" },
  Command { id: Action.hurry, label: "Hurry time", keys: "h" },
  Command { id: Action.explain, label: "About the lake", keys: "?" },
]

var listener = shortcuts.Listener()
var shows_guide = false

fn perform(chosen: Action) {
  match chosen {
    :paint => surface.pick_up(:paint)
    :dab => painter.dab((camera.width / 2.0, camera.height / 2.0))
    :undo => painter.undo()
    :look => surface.pick_up(:look)
    :pick => spyglass.follow_nearest(camera.place_under(camera.width / 2.0, camera.height / 2.0))
    :follow => spyglass.follow_another()
    :light => if session.latest_census is some(census) { light.pass_on(census.grounds) }
    :pause => session.toggle_pause()
    :hurry => session.toggle_hurry()
    :explain => @shows_guide = true
  }
}

pub fn press(event: KeyEvent) {
  if @listener.press(event, commands) is some(chosen) {
    // A key that's held down repeats, which would throw a switch back and forth, or undo a stroke
    // as soon as the brush is lifted.
    if not (event.repeat and chosen is :undo | :light | :pause | :hurry) { perform(chosen) }
  }

  // No button has a use for the arrow keys, so they move the view wherever the focus is.
  unclaimed = KeyEvent { ..event, target_is_self: true }
  if gestures.key(unclaimed, camera.width, camera.height) is some(motion) { camera.follow(motion) }
}

pub view Toolbar() {
  <div class="toolbar panel" role="group" aria-label="Controls">
    <Toggle
      label="Paint algae"
      icon={icons.brush}
      is_on={surface.tool == :paint}
      on.click={perform(:paint)}
    />
    <Toggle
      label="Look around"
      icon={icons.hand}
      is_on={surface.tool == :look}
      on.click={perform(:look)}
    />
    <button
      class="ghost icon"
      aria-label="Undo"
      data-tip="Undo"
      disabled={not painter.can_undo}
      on.click={perform(:undo)}
    >
      <Icon name={icons.undo_2}/>
    </button>
    <hr/>
    <Toggle label="Pause" icon={icons.pause} is_on={session.is_paused} on.click={perform(:pause)}/>
    <Toggle
      label="Hurry time"
      icon={icons.fast_forward}
      is_on={session.is_hurried}
      on.click={perform(:hurry)}
    />
    <button
      class="ghost icon"
      aria-label="About the lake"
      data-tip="About the lake"
      on.click={perform(:explain)}
    >
      <Icon name={icons.info}/>
    </button>
  </div>
  if @shows_guide {
    <Guide on.close={@shows_guide = false}><shortcuts.Sheet commands={commands}/></Guide>
  }
  <div class="zoom">
    <buttons.Buttons
      can_zoom_in={camera.can_zoom_in}
      can_zoom_out={camera.can_zoom_out}
      on.zoom={camera.zoom_by(value)}
    />
  </div>
}

view Toggle(label: Str, icon: icons.Drawing, is_on: Bool, ...button) {
  <button class="ghost icon" aria-label={label} data-tip={label} aria-pressed={is_on} ...>
    <Icon name={icon}/>
  </button>
}
