// The state of the interface.
import ./design { Design }
import ./editor { Action, Editor }

pub data App {
  editor: Editor = Editor.new(Design.sample()),
  // A message about the last key, which the next one clears.
  notice: Text = "",
}

pub fn App.act(edit self, action: Action) {
  @notice.clear()
  @editor.apply(action) catch refusal { @notice = refusal.message }
}
