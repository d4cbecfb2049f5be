// The small buttons beside the game, and their shortcuts.
import icons { Icon }
import widgets/shortcuts
import widgets/tooltips
import ./preferences
import ./shop

table Tool | label: Str   | shortcut: Str {
  hint     | "Hint"       | "h"
  slow     | "Half speed" | "s"
  mute     | "Mute"       | "m"
}

live commands =
  Tool.all.map(tool => shortcuts.Command { id: tool, label: tool.label, keys: tool.shortcut })

var listener = shortcuts.Listener()

pub fn press_key(event: KeyEvent) {
  if not event.repeat and @listener.press(event, @commands) is some(tool) { use(tool) }
}

fn use(tool: Tool) {
  match tool {
    :hint => shop.ask_for_hint()
    :slow => preferences.toggle_speed()
    :mute => preferences.toggle_sound()
  }
}

pub view Tools(...div) {
  <div ...>
    <ToolButton tool={:hint} disabled={shop.is_solved}><Icon name={icons.lightbulb}/></ToolButton>
    <ToolButton tool={:slow} aria-pressed={preferences.is_slow}>
      <Icon name={icons.snail}/>
    </ToolButton>
    <ToolButton tool={:mute} aria-pressed={preferences.is_muted}>
      <Icon name={if preferences.is_muted { icons.volume_x } else { icons.volume_2 }}/>
    </ToolButton>
  </div>
  <tooltips.Tooltips/>
}

view ToolButton(tool: Tool, children: view(), ...button) {
  <button
    class="ghost icon"
    aria-label={tool.label}
    data-tip={tool.label}
    data-tip-keys={tool.shortcut.upper_ascii()}
    on.click={use(tool)}
    ...
  >
    children()
  </button>
}
