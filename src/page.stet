// Who holds a page.
import json { Json }

pub type Name = Text where is_name(it), "has to be printable, with no space at either end"

fn is_name(text: Str) -> Bool {
  not text.is_empty() and text == text.trim() and not text.chars.any(c => c.is_unsafe_to_print())
}

pub type Page { pub readonly holder: Name? = none }
pub Page is Json { is_saved = true }

pub type Refusal = held_by(Name)

pub fn Page.new() -> Page { Page {} }

pub fn Page.is_free(self) -> Bool { @holder is none }

pub fn Page.hold(edit self, name: Name) {
  @refuse_others(name)
  @holder = name
}

pub fn Page.release(edit self, name: Name, force: Bool) {
  if not force { @refuse_others(name) }
  @holder = none
}

fn Page.refuse_others(self, name: Name) {
  if @holder is some(holder) and holder != name { fail Refusal.held_by(holder) }
}
