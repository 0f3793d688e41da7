// What makes a first name. It's all that's shared under first-name consent, so it's always one
// word, which leaves no room for anything more. A new one has to pass `check_new` as well.
import calls
import unicode
import ./words { trim_any_space }

// As it comes from a form, which shows the message.
pub type TypedFirstName = Text
  where is_one_word(trim_any_space(it)),
    "Enter just a first name, as one word. Write Mary Ann as Mary-Ann."

// As this release or an earlier one has saved it. If this were stricter, old data might not open.
pub type SavedFirstName = Text
  where is_one_word(it.trim()), "Enter just a first name, as one word. Write Mary Ann as Mary-Ann."

// Up to 30 letters, accents, hyphens and apostrophes.
fn is_one_word(text: Str) -> Bool {
  if not 1 <= text.char_count() <= 30 { return false }
  for letter in text.chars {
    if not (unicode.is_letter(letter)
        or unicode.mark_category(letter) is not none
        or letter is '-' | '\'' | '’') {
      return false
    }
  }

  true
}

// For a name that's being posted or changed. This isn't in the types, since a name that was saved
// without it still has to open, and to come back from the edit form.
pub fn check_new(name: Str) {
  if not has_a_letter_and_no_filler(name) {
    fail calls.invalid("Enter just a first name, in letters and as one word.", field: "first_name")
  }
}

// Unicode counts its blank fillers as letters, though they read as a space.
pub fn has_a_letter_and_no_filler(text: Str) -> Bool {
  var has_a_letter = false
  for it in text.chars {
    if not unicode.is_letter(it) { continue }
    if unicode.is_default_ignorable(it) { return false }
    has_a_letter = true
  }

  has_a_letter
}
