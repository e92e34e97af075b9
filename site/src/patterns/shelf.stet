// The patterns that this browser keeps, and which one is on the loom.
import json { Json }
import storage
import unicode
import ../rules/pattern { Pattern }
import ../rules/samples { samples }

// A pattern is known by its name.
data Saved { own: List<Pattern> = [], on_the_loom: Text = "" }
Saved is Json

live store = storage.slot("crossed-thread", Saved {})

pub live all = @store.value.own + samples

pub fn is_own(pattern: Pattern) -> Bool { not samples.has(pattern) }

pub fn last_used() -> Pattern {
  @all.first_where(pattern => pattern.name == @store.value.on_the_loom) else samples[0]
}

pub fn remember_use(name: Str) { @store.change(saved => saved.on_the_loom = name) }

// `except` is the pattern that's being changed, which may keep its name.
pub fn is_taken(name: Str, except: Pattern?) -> Bool {
  @all.any(other => other != except and unicode.name_key(other.name) == unicode.name_key(name))
}

// If another tab has changed or deleted the pattern that this one replaces, it's added as a new
// one.
pub fn keep(pattern: Pattern, replaces: Pattern?) {
  @store.change(saved => {
    match saved.own.find_where(other => other == replaces) {
      some(at) => saved.own[at] = pattern
      none => saved.own.insert(0, pattern)
    }
  })
}

pub fn delete(name: Str) {
  @store.change(saved => saved.own.retain(pattern => pattern.name != name))
}
