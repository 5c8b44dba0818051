// The state of the interface, and what the user can do to it. It knows nothing about the screen.
import ./design { Design }
import ./study { Study }

// The state is copied for each key, so what's large in it is frozen.
pub type App { pub readonly study: Frozen<Study> }

pub fn App.new() -> App { App { study: Frozen.of(Study.of(Design.sample())) } }

pub fn App.plan(self) -> read Design { @study.settled.plan }
