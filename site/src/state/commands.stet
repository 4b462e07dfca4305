// The keyboard's shortcuts.
import widgets/shortcuts { Command }
import ./document
import ./painting
import ./progress
import ./stage { Stage }
import ./tools { Tool }

pub type Action = pick(Tool) | cancel | next_step | previous_step | undo | redo

pub live all: List<Command<Action>> = Tool.all.map(tool_command) + [
  Command { id: Action.cancel, label: "Call off a stroke", keys: "escape" },
  Command { id: Action.next_step, label: "Next pipetting step", keys: "n" },
  Command { id: Action.previous_step, label: "Previous pipetting step", keys: "p" },
  Command { id: Action.undo, label: "Undo", keys: "mod+z" },
  Command { id: Action.redo, label: "Redo", keys: "mod+shift+z" },
]

var listener = shortcuts.Listener()

fn tool_command(tool: Tool) -> Command<Action> {
  Command { id: Action.pick(tool), label: tool.label, keys: tool.shortcut }
}

table works_in(command: Action, current: Stage) -> Bool {
  :undo or :redo               | _        => true
  :pick(_) or :cancel          | :paint   => true
  :next_step or :previous_step | :pipette => true
  _                            | _        => false
}

pub fn press(event: KeyEvent) {
  command = @listener.press(event, @all.filter(it => works_in(it.id, stage.current))) else return

  // Every command changes what a stroke would mean, so none lets one go on.
  painting.cancel()
  match command {
    :pick(tool) => tools.pick(tool)
    :cancel => {}
    // A key that's held down would pass steps that nobody has read.
    :next_step | :previous_step if event.repeat => {}
    :next_step => progress.go_to(progress.done + 1)
    :previous_step => progress.go_to(progress.done - 1)
    :undo => document.undo_change()
    :redo => document.redo_change()
  }
}
