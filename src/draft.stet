// One design for one loom.
import server/store
import ./setup { Setup }

pub type Draft { pub readonly setup: Setup }

pub Draft is store.Row

pub fn Draft.new(take setup: Setup) -> Draft { Draft { setup } }
