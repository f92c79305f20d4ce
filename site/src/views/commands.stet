// One list of commands, for the keys, the toolbars' buttons and the help sheet.
import icons
import widgets/shortcuts
import ../state/desk
import ../state/edits
import ../state/player
import ./controls { IconButton }

pub table Command | label: Str                        | keys: Str {
  previous_break  | "Look at the previous break"      | "["
  next_break      | "Look at the next break"          | "]"
  earlier_pause   | "Move to the previous pause"      | "<"
  earlier_frame   | "Move a frame earlier"            | ","
  later_frame     | "Move a frame later"              | "."
  later_pause     | "Move to the next pause"          | ">"
  pin             | "Pin or unpin a break"            | "p"
  play            | "Play the seconds on either side" | "k"
  undo            | "Undo"                            | "mod+z"
  redo            | "Redo"                            | "mod+shift+z"
}

pub const all_shortcuts: List<shortcuts.Command<Command>> = Command.all.map(
  command => shortcuts.Command { id: command, label: command.label, keys: command.keys }
)

pub fn run(command: Command) {
  match command {
    :previous_break => edits.step_break(:earlier)
    :next_break => edits.step_break(:later)
    :earlier_pause => edits.step_pause(:earlier)
    :earlier_frame => edits.step_frame(:earlier)
    :later_frame => edits.step_frame(:later)
    :later_pause => edits.step_pause(:later)
    :pin => edits.toggle_pin()
    :play => player.toggle()
    :undo => desk.undo_step()
    :redo => desk.redo_step()
  }
}

pub view CommandButton(command: Command, icon: icons.Drawing, ...IconButton) {
  <IconButton
    label={command.label}
    icon={icon}
    data-tip-keys={if command.keys.size == 1 { command.keys } else { none }}
    on.click={run(command)}
    ...
  />
}
