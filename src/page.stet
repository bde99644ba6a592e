// Who holds a page, and what was last submitted for it.
import json { Json }

pub type Name = Text where is_name(it), "has to be printable, with no space at either end"

fn is_name(text: Str) -> Bool {
  not text.is_empty() and text == text.trim() and not text.chars.any(c => c.is_unsafe_to_print())
}

// `source` is the text as it was typed. Each correction has a higher revision.
pub data Submission { volunteer: Name, revision: Int, source: Text }

pub type Page { pub readonly holder: Name? = none, pub readonly submission: Submission? = none }
pub Page is Json { is_saved = true }

pub type Refusal = held_by(Name) | not_claimed | not_submitted | submitted_by(Name)

pub fn Page.new() -> Page { Page {} }

pub fn Page.is_free(self) -> Bool { @holder is none and @submission is none }

// Only damage to its file could make this false.
pub fn Page.can_be_revised(self) -> Bool { @submission?.revision != Int.max_value() }

spec fn Page.is_held_by_other(self, name: Name) -> Bool {
  @holder is some(holder) and holder != name
}

pub fn Page.hold(edit self, name: Name) {
  claim fails == (old self).is_held_by_other(name)
  claim @holder == if fails { old @holder } else { name }
  claim @submission == old @submission

  @refuse_others(name)
  @holder = name
}

pub fn Page.release(edit self, name: Name, force: Bool) {
  claim fails == ((old self).is_held_by_other(name) and not force)
  claim @holder == if fails { old @holder } else { none }
  claim @submission == old @submission

  if not force { @refuse_others(name) }
  @holder = none
}

// Ends the volunteer's claim. Sending the same text again changes nothing and needs no claim, so a
// volunteer who got no answer can just try again.
pub fn Page.submit(edit self, name: Name, source: Str) {
  proved require @can_be_revised()

  // Only the holder changes a page, and nobody is told that a text is saved when it isn't.
  claim if old @holder == name { succeeds and @holder is none } else { self == old self }
  claim if succeeds { @submission is some(saved) and saved.source == source }
  claim never panics

  is_repeat = @submission is some(last) and last.volunteer == name and last.source == source
  if is_repeat and @holder != name { return }
  @refuse_others(name)
  if @holder is none { fail Refusal.not_claimed }

  revision = (@submission?.revision else 0) + 1
  @submission = Submission { volunteer: name, revision, source }
  @holder = none
}

// Leaves the page free, so it's refused while anyone else holds it.
pub fn Page.withdraw(edit self, name: Name) {
  claim succeeds == (old @submission?.volunteer == name and not (old self).is_held_by_other(name))
  claim if succeeds { @holder is none and @submission is none } else { self == old self }

  // Nobody loses a text or a claim by someone else's withdrawal.
  claim if old @submission is some(text) and text.volunteer != name { @submission == text }
  claim if old @holder is some(holder) and holder != name { @holder == holder }
  claim never panics

  last = @submission else fail Refusal.not_submitted
  if last.volunteer != name { fail Refusal.submitted_by(last.volunteer) }
  @refuse_others(name)
  self = Page.new()
}

fn Page.refuse_others(self, name: Name) {
  if @holder is some(holder) and holder != name { fail Refusal.held_by(holder) }
}
