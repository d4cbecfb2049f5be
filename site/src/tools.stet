// The small buttons beside the game, and their shortcuts.
import icons { Icon }
import widgets/shortcuts
import widgets/tooltips
import ./help { Help }
import ./preferences
import ./shop
import ./sounds

table Tool | label: Str   | shortcut: Str {
  hint     | "Hint"       | "h"
  slow     | "Half speed" | "s"
  mute     | "Mute"       | "m"
  help     | "Help"       | "?"
}

pub const count = Tool.all.size

live commands =
  Tool.all.map(tool => shortcuts.Command { id: tool, label: tool.label, keys: tool.shortcut })

var listener = shortcuts.Listener()
var shows_help = false

pub fn press_key(event: KeyEvent) {
  if not event.repeat and @listener.press(event, @commands) is some(tool) { use(tool) }
}

fn use(tool: Tool) {
  match tool {
    :hint => shop.ask_for_hint()
    :slow => preferences.toggle_speed()
    :mute => sounds.toggle_mute()
    :help => {
      shop.put_back()
      @shows_help = true
    }
  }
}

pub view Tools(...div) {
  <div ...>
    <ToolButton tool={:hint} disabled={shop.is_solved or shop.run is not none}>
      <Icon name={icons.lightbulb}/>
    </ToolButton>
    <ToolButton tool={:slow} aria-pressed={preferences.is_slow}>
      <Icon name={icons.snail}/>
    </ToolButton>
    <ToolButton tool={:mute} aria-pressed={preferences.is_muted}>
      <Icon name={if preferences.is_muted { icons.volume_x } else { icons.volume_2 }}/>
    </ToolButton>
    <ToolButton tool={:help}><Icon name={icons.circle_question_mark}/></ToolButton>
  </div>
  if @shows_help {
    <Help on.close={@shows_help = false}><shortcuts.Sheet commands={@commands}/></Help>
  }
  <tooltips.Tooltips/>
}

view ToolButton(tool: Tool, children: view(), ...button) {
  <button
    class="ghost icon"
    aria-label={tool.label}
    data-tip={tool.label}
    data-tip-keys={tool.shortcut.upper_ascii()}
    on.click={use(tool)}
    ...
  >
    children()
  </button>
}
