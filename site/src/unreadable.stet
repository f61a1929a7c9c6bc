// A slot replaces text that it can't read only when its value changes, which may be never. This
// clears the way, and keeps a copy where the slot would have, if there's room.
pub fn set_aside(key: Str) {
  _ = Storage.set(:local, "{key}.unread", Storage.get(:local, key))
  _ = Storage.set(:local, key, none)
}

pub fn was_set_aside(key: Str) -> Bool { Storage.get(:local, "{key}.unread") is not none }
