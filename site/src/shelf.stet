// Saved texts that each have a key of their own, so that damage to one costs no other. A slot can't
// do that, since its key is fixed. Nor can `storage.records`, which doesn't read a record again
// before it saves, and so could erase what another tab had just done.
import storage

pub helper shelf(prefix: Str, on.outside_change) {
  // What the browser held when this tab last looked.
  var stored = read_all(prefix)

  // The same, but with any changes that the browser refused, which last until the tab is closed.
  pub var texts = @stored

  // Whether the browser has refused any.
  pub var has_failed = false

  live other_tabs = storage.watch(prefix, on.outside_change: read_again())

  pub fn read_again() {
    newest = read_all(prefix)
    if newest == @stored { return }
    for name in newest.keys() + @stored.keys() {
      if newest.get(name) == @stored.get(name) { continue }
      if newest.get(name) is some(text) {
        @texts[name] = text
      } else {
        _ = @texts.swap_remove(name)
      }
    }

    @stored = newest
    on.outside_change()
  }

  pub fn set(name: Str, text: Str) {
    @texts[name] = text
    if Storage.set(:local, "{prefix}{name}", text) {
      @stored[name] = text
    } else {
      @has_failed = true
    }
  }
}

fn read_all(prefix: Str) -> Map<Text, Text> {
  var texts = Map<Text, Text>()
  for key in Storage.keys(:local) {
    name = key.strip_prefix(prefix) else continue
    if Storage.get(:local, key) is some(text) { texts[name] = text }
  }

  texts
}
