// The toolbar and the keyboard.
import icons { Icon }
import extra/gestures
import extra/zoomable/buttons
import widgets/shortcuts { Command }
import ./camera
import ./session
import ./surface

type Action = paint | look | pause | hurry

const commands = [
  Command { id: Action.paint, label: "Paint algae", keys: "b" },
  Command { id: Action.look, label: "Look around", keys: "l" },
  Command { id: Action.pause, label: "Pause", keys: "p" },
  Command { id: Action.hurry, label: "Hurry time", keys: "h" },
]

var listener = shortcuts.Listener()

fn perform(chosen: Action) {
  match chosen {
    :paint => surface.pick_up(:paint)
    :look => surface.pick_up(:look)
    :pause => session.toggle_pause()
    :hurry => session.toggle_hurry()
  }
}

pub fn press(event: KeyEvent) {
  if @listener.press(event, commands) is some(chosen) {
    perform(chosen)
  } else if gestures.key(event, camera.width, camera.height) is some(motion) {
    camera.follow(motion)
  }
}

pub view Toolbar() {
  <div class="toolbar panel" role="group" aria-label="Controls">
    <Toggle
      label="Paint algae"
      icon={icons.brush}
      is_on={surface.tool == :paint}
      on.click={perform(:paint)}
    />
    <Toggle
      label="Look around"
      icon={icons.hand}
      is_on={surface.tool == :look}
      on.click={perform(:look)}
    />
    <hr/>
    <Toggle label="Pause" icon={icons.pause} is_on={session.is_paused} on.click={perform(:pause)}/>
    <Toggle
      label="Hurry time"
      icon={icons.fast_forward}
      is_on={session.is_hurried}
      on.click={perform(:hurry)}
    />
  </div>
  <div class="zoom">
    <buttons.Buttons
      can_zoom_in={camera.can_zoom_in}
      can_zoom_out={camera.can_zoom_out}
      on.zoom={camera.zoom_by(value)}
    />
  </div>
}

view Toggle(label: Str, icon: icons.Drawing, is_on: Bool, ...button) {
  <button class="ghost icon" aria-label={label} data-tip={label} aria-pressed={is_on} ...>
    <Icon name={icon}/>
  </button>
}
