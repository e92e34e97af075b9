// The patterns that this browser keeps, and which one is on the loom.
import json { Json, RawJson }
import storage
import unicode
import ../rules/pattern { Pattern }
import ../rules/samples { samples }

// A pattern is known by its name. `unread` has the text of those that couldn't be read.
data Saved { own: List<Pattern> = [], on_the_loom: Text = "", unread: List<RawJson> = [] }

Saved is Json {
  is_saved = true
  skip unread
}

// In the browser they're all in one list, so a pattern that's mended there comes back.
data Stored { own: List<RawJson> = [], on_the_loom: Text = "" }
Stored is Json

fn read_saved(text: Str) -> Saved? {
  if json.try_decode<Saved>(text) is some(saved) { saved } else { read_one_by_one(text) }
}

// A pattern that can't be read hides no other.
fn read_one_by_one(text: Str) -> Saved? {
  stored = try json.try_decode<Stored>(text)
  var saved = Saved { on_the_loom: stored.on_the_loom }
  for entry in stored.own {
    match json.try_decode<Pattern>(entry.text()) {
      some(pattern) => saved.own.push(pattern)
      none => saved.unread.push(entry)
    }
  }

  saved
}

fn write_saved(saved: Saved) -> Text {
  own = saved.own.map(pattern => json.encode_raw(pattern)) + saved.unread
  json.encode(Stored { own, on_the_loom: saved.on_the_loom })
}

live store = storage.slot("crossed-thread", Saved {}, from_text: read_saved, to_text: write_saved)

pub live all = @store.value.own + samples
pub live unreadable_count = @store.value.unread.size

// At the next save, the slot sets such a store's text aside under another key.
pub live is_unreadable = @store.is_unreadable

pub fn is_own(pattern: Pattern) -> Bool { not samples.has(pattern) }

pub fn last_used() -> Pattern {
  @all.first_where(pattern => pattern.name == @store.value.on_the_loom) else samples[0]
}

// The pattern of this name as it's saved now. If there's none, it's the one that a reload would
// take.
pub fn current(name: Str) -> Pattern {
  @all.first_where(pattern => pattern.name == name) else last_used()
}

pub fn remember_use(name: Str) { @store.change(saved => saved.on_the_loom = name) }

// `except` is the pattern that's being changed, which may keep its name.
pub fn is_taken(name: Str, except: Pattern?) -> Bool {
  @all.any(other => other != except and unicode.name_key(other.name) == unicode.name_key(name))
}

// If another tab has changed or deleted the pattern that this one replaces, it's added as a new
// one.
pub fn keep(pattern: Pattern, replaces: Pattern?) {
  @store.change(saved => {
    match saved.own.find_where(other => other == replaces) {
      some(at) => saved.own[at] = pattern
      none => saved.own.insert(0, pattern)
    }
  })
}

pub fn delete(name: Str) {
  @store.change(saved => saved.own.retain(pattern => pattern.name != name))
}
