// The keyboard's shortcuts.
import widgets/shortcuts { Command }

pub type Shortcut = undo | redo | let_go

var listener = shortcuts.Listener()

live commands = [
  Command { id: Shortcut.undo, label: "Undo", keys: "mod+z" },
  Command { id: Shortcut.redo, label: "Redo", keys: "mod+shift+z" },
  Command { id: Shortcut.let_go, label: "Let go", keys: "escape" },
]

// The listener would leave a field's Ctrl+Z to the browser, which takes back the last typing
// anywhere on the page. So it isn't told that the key came from a field.
pub fn shortcut_for(event: KeyEvent) -> Shortcut? {
  @listener.press(KeyEvent { ..event, in_text_field: false }, @commands)
}
