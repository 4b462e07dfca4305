// The keyboard's shortcuts.
import widgets/shortcuts
import ./document
import ./painting
import ./tools { Tool }

pub type Command = pick(Tool) | undo | redo | cancel

pub live commands: List<shortcuts.Command<Command>> = Tool.all.map(tool_command) + [
  shortcuts.Command { id: Command.undo, label: "Undo", keys: "mod+z" },
  shortcuts.Command { id: Command.redo, label: "Redo", keys: "mod+shift+z" },
  shortcuts.Command { id: Command.cancel, label: "Call off a stroke", keys: "escape" },
]

var listener = shortcuts.Listener()

fn tool_command(tool: Tool) -> shortcuts.Command<Command> {
  shortcuts.Command { id: Command.pick(tool), label: tool.label, keys: tool.shortcut }
}

pub fn press(event: KeyEvent) {
  command = @listener.press(event, @commands) else return

  // Every command changes what a stroke would mean, so none lets one go on.
  painting.cancel()
  match command {
    :pick(tool) => tools.pick(tool)
    :undo => document.undo_change()
    :redo => document.redo_change()
    :cancel => {}
  }
}
