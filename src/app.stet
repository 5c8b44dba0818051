// The state of the interface, and what the user can do to it. It knows nothing about the screen.
import ./design { Design }

pub type App { pub readonly design: Design }

pub fn App.new() -> App { App { design: Design.sample() } }
