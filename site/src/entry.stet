// What she's partway through in a field of options, worked out from what the field reports.
//
// A key that she types is reported in this order: `begin_typing`, `show_text`, then `list` if it's
// a comma that ends a new option, and `end_typing`. A paste, Enter, a click on a chip and leaving
// the field give just `show_text`, and perhaps `list`.
import unicode
import ./kit { Setting }

// What the field's text is for. The field fills itself when she begins a correction, and empties
// itself when she's done. Her typing looks the same until it ends, so two states are provisional.
type Purpose = adding | just_filled | correcting | just_emptied

table after_showing(purpose: Purpose, is_empty: Bool) -> Purpose {
  :adding or :just_emptied    | true  => :adding
  :adding or :just_emptied    | false => :just_filled
  :just_filled or :correcting | true  => :just_emptied
  :just_filled or :correcting | false => :correcting
}

// Typing begins no correction, and only ends one by a comma or the like, which isn't kept.
table after_typing(purpose: Purpose, is_kept: Bool) -> Purpose {
  :adding or :just_filled      | _     => :adding
  :correcting or :just_emptied | true  => :correcting
  :correcting or :just_emptied | false => :just_emptied
}

// `text` is what's in the field after its chips. `unfinished` is a list of labels that the kit
// doesn't have yet.
pub type Entry {
  text: Text = "",
  purpose: Purpose = :adding,
  is_typing: Bool = false,
  pub readonly unfinished: List<Text>? = none,
}

pub fn Entry.new() -> Entry { Entry {} }

pub fn Entry.is_correcting(self) -> Bool { @purpose is :just_filled | :correcting }

// Until then, the field has something that it hasn't handed over, if only an erased label.
pub fn Entry.is_handed_over(self) -> Bool { @text.is_empty() and not @is_correcting() }

pub fn Entry.begin_typing(edit self) { @is_typing = true }

// `typed` is the text that her key made, before the field took any option out of it.
pub fn Entry.end_typing(edit self, typed: Str) {
  @is_typing = false
  @purpose = after_typing(@purpose, is_kept: @text.contains(typed))
}

// A key may begin typing and then type nothing, as Enter does.
pub fn Entry.release_key(edit self) { @is_typing = false }

pub fn Entry.show_text(edit self, text: Str) {
  @text = text
  @purpose = after_showing(@purpose, is_empty: text.is_empty())
}

// The field now has these chips. Returns whether the list has to wait for its end.
//
// A question at a comma would take her next keys, and a correction depends on the whole list. So
// those wait, and are then one edit, as if she had pasted it.
pub fn Entry.list(edit self, labels: List<Text>, setting: Setting, may_ask: Bool) -> Bool {
  corrects = setting.options.any(option => not labels.has(option.label))
  waits = @is_typing and (may_ask or corrects or @unfinished is not none)
  (@unfinished, @purpose) = (labels, :adding)
  waits
}

// Returns the list that the kit should now get, if there is one.
pub fn Entry.finish(edit self) -> List<Text>? { @unfinished.take() }

// The labels that the field may drop a repeat of, in any case, without changing what the whole list
// means. Partway through a correction, a repeat could still be its new label, or its old one.
pub fn not_to_repeat(setting: Setting, labels: [Text]) -> List<Text> {
  listed = Set.of(labels)
  corrected = setting.options.first_where(option => not listed.has(option.label)) else return labels
  if labels.size < setting.options.size { return [] }
  labels.filter(label => unicode.name_key(label) != unicode.name_key(corrected.label))
}
