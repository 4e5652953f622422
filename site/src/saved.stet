// What the browser keeps from one visit to the next.
import json { Json }
import storage

data Saved { is_assisted: Bool = false }
Saved is Json

live slot = storage.slot("ospreys-shift", Saved {})

pub live is_assisted = @slot.value.is_assisted

pub fn set_assisted(is_on: Bool) { @slot.change(it => it.is_assisted = is_on) }
