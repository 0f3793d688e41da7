// What people write. A form shows the message that follows each `where`.

import unicode

// This is all that's shared under first-name consent, so it has no room for anything more.
pub type FirstName = Text
  where is_one_name(it.trim()), "Enter just a first name, as one word. Write Mary Ann as Mary-Ann."

// The same before it's saved, when it may have any kind of space round it.
pub type TypedFirstName = Text
  where is_one_name(trim_any_space(it)),
    "Enter just a first name, as one word. Write Mary Ann as Mary-Ann."

pub type Surname = Text where it.char_count() <= 60, "Keep the surname to 60 characters."

pub type StoryText = Text
  where not it.is_blank() and it.char_count() <= 2_000,
    "Say what we're praying for, in up to 2,000 characters."

// How the visitor can reach the person.
pub type Contact = Text where it.char_count() <= 500, "Keep this to 500 characters."

// What a request's writer fills in.
pub data Details {
  first_name: TypedFirstName,
  surname: Surname,
  story: StoryText,
  contact: Contact,
}

pub type ReplyKind = encouragement | news

pub type ReplyText = Text
  where not it.is_blank() and it.char_count() <= 1_000, "Write a reply of up to 1,000 characters."

pub type Note = Text where it.char_count() <= 500, "Keep the note to 500 characters."

// What's read on Sunday in place of the story.
pub type SundayWords = Text where it.char_count() <= 300, "Keep these words to 300 characters."

// What a new first name needs besides. It isn't in the types, since a name that was saved without
// it still has to open. Unicode counts its blank fillers as letters, though they read as a space.
pub fn reads_as_a_name(text: Str) -> Bool {
  var has_a_letter = false
  for it in text.chars {
    if not unicode.is_letter(it) { continue }
    if unicode.is_default_ignorable(it) { return false }
    has_a_letter = true
  }

  has_a_letter
}

// Takes off every kind of space, including those with no width, so use it before comparing or
// saving a name, a story or words for Sunday. Stet's `trim` only knows ASCII's.
pub fn trim_any_space(text: Str) -> Str {
  unicode.trim_where(text, it => it.is_space() or it is '\u{200b}' | '\u{2060}' | '\u{feff}')
}

fn is_one_name(text: Str) -> Bool {
  if not 1 <= text.char_count() <= 30 { return false }
  for letter in text.chars {
    if not (unicode.is_letter(letter)
        or unicode.mark_category(letter) is not none
        or letter is '-' | '\'' | '’') {
      return false
    }
  }

  true
}
