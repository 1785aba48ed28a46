// The player's preferences.
import json { Json }
import storage

data Settings { lights_keys: Bool = true }
Settings is Json

live saved = storage.slot("settings", Settings {})

pub live lights_keys = @saved.value.lights_keys

pub fn set_lights_keys(is_on: Bool) { @saved.change(it => it.lights_keys = is_on) }
