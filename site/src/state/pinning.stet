// The open plot's pins. Each pinning is a step of Undo, so they're kept in its trail.
import ./history
import ./moves
import ./selection

pub live pinned = history.current.now.pinned
pub live is_selected_pinned = @pinned.has(selection.leaf)

pub fn toggle() { moves.take_step(it => it.toggle_pin(selection.leaf)) }
