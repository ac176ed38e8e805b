// The buttons and their keys, and the guide to what's in the picture.
import icons { Icon }
import widgets/dialog
import widgets/shortcuts { Command }
import ./focus
import ./input
import ./life/migration { Mode }
import ./voice

type Choice = pause | hurry | pull_back | listen | explain

const commands: List<Command<Choice>> = [
  Command { id: :pause, label: "Pause", keys: "p" },
  Command { id: :hurry, label: "Fast forward", keys: "f" },
  Command { id: :pull_back, label: "See the whole sound", keys: "w" },
  Command { id: :listen, label: "Listen", keys: "l" },
  Command { id: :explain, label: "Guide", keys: "?" },
]

var is_paused = false
var is_hurrying = false
var is_explaining = false
var listener = shortcuts.Listener()

// How many seconds pass in the world for each real one.
pub live pace: F32 = if @is_paused or @is_explaining { 0 } else if @is_hurrying { 4 } else { 1 }

pub fn reset_pace() { (@is_paused, @is_hurrying) = (false, false) }

pub fn press(key: KeyEvent) {
  if @listener.press(key, commands) is some(choice) and not key.repeat { choose(choice) }
}

fn choose(choice: Choice) {
  match choice {
    :pause => @is_paused = not @is_paused
    :hurry => @is_hurrying = not @is_hurrying
    :pull_back => input.watch(:everything)
    :listen => voice.toggle()
    :explain => @is_explaining = true
  }
}

pub view Toolbar(mode: Mode) {
  <div class="toolbar">
    <Tool choice={:pause} icon={icons.pause} is_on={@is_paused}/>
    <Tool choice={:hurry} icon={icons.fast_forward} is_on={@is_hurrying}/>
    <Tool choice={:pull_back} icon={icons.maximize}/>
    <Tool choice={:listen} icon={icons.volume_2} is_on={voice.is_on}/>
    <Tool choice={:explain} icon={icons.circle_question_mark}/>
  </div>
  if @is_explaining { <Guide mode={mode}/> }
}

view Tool(choice: Choice, icon: icons.Drawing, is_on: Bool? = none) {
  command = commands.first_where(command => command.id == choice) else return

  <button
    class="ghost icon"
    aria-label={command.label}
    aria-pressed={is_on}
    data-tip={command.label}
    data-tip-keys={command.keys.upper_ascii()}
    on.click={choose(choice)}
  >
    <Icon name={icon}/>
  </button>
}

view Guide(mode: Mode) {
  // The page doesn't hear a press in a dialog, which gives the focus back when it closes.
  <dialog.Dialog
    class="guide"
    aria-label="Guide"
    on.pointerdown={focus.notice_pointer()}
    on.close={@is_explaining = false}
  >
    <h2>"Help the belugas east to open water"</h2>
    <p>
      "Press the ice to open a hole, and hold or press its water to widen it. "
      "Press just beside a hole to draw it to your hand, unless it's very wide, a whale is at it or another hole is too near. "
      "The ring round your hand is your strength. "
      "Once you've touched the ice with a finger, it's also the bar at the left, just above the cards. "
      "It's amber when you can't open a hole. "
      "Holes freeze unless whales keep using them, and the tide cracks a few of its own."
    </p>
    <p>
      "A season gives you nine minutes to get seven pods out. "
      "When 5:00 is left, the deep cold begins: the tide cracks no more holes, "
      "and a push costs twice the strength. "
      "At 0:00 comes freeze-up, and the ice won't move. "
      "A pod that's under way may still get through, but the rest winter where they are."
    </p>
    <p>
      match mode {
        :season => {
          "For pods that keep coming, and no clock, play "
          <a href="/?endless">"the endless migration"</a>
        }
        :endless => {
          "This is the endless migration, which has no clock. To race one, play "
          <a href="/">"a season"</a>
        }
      }
      "."
    </p>
    <dl>
      <dt>"Dotted arc"</dt>
      <dd>
        "As far as that pod's weakest calf can swim. The pod won't try for a hole beyond it. "
        "It goes only to the sea, or to a hole at least 6 m nearer the sea."
      </dd>
      <dt>"Ring on a scout"</dt>
      <dd>"Its air. The amber part is for the way back, and when only that is left, it turns."</dd>
      <dt>"Golden circle"</dt>
      <dd>
        "News of a hole, which turns dotted as it goes stale. "
        "On stale news, a pod goes only as far as it could turn back from."
      </dd>
      <dt>"White whale"</dt>
      <dd>
        "Breathing. A hole admits one to four at once, and those with the least air go first."
      </dd>
    </dl>
    <p>
      "Scroll or pinch to zoom. Drag with Shift or two fingers to look around, or press a pod's card "
      "to follow it. The arrow keys move your hand, Enter pushes, and + and - zoom."
    </p>
    <shortcuts.Sheet commands={commands}/>
    <footer>
      <button class="primary" autofocus on.click={@is_explaining = false}>"Back to the ice"</button>
    </footer>
  </dialog.Dialog>
}
