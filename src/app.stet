// The state of the interface.
import ./design { Design }
import ./editor { Action, Editor }
import ./tiles { Coloring }

pub data App {
  editor: Editor = Editor.new(Design.sample()),
  coloring: Coloring = :soils,
  // A message about the last key, which the next one clears.
  notice: Text = "",
}

pub fn App.act(edit self, action: Action) {
  @notice.clear()
  @editor.apply(action) catch refusal { @notice = refusal.message }
}

pub fn App.switch_coloring(edit self) {
  @coloring = if @coloring is :soils { :heads } else { :soils }
}
