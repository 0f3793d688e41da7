// What people write. A form shows the message that follows each `where`.

import unicode
import ./first_names { TypedFirstName }

pub type Surname = Text where it.char_count() <= 60, "Keep the surname to 60 characters."

pub type StoryText = Text
  where not it.is_blank() and it.char_count() <= 2_000,
    "Say what we're praying for, in up to 2,000 characters."

// How the visitor can reach the person.
pub type Contact = Text where it.char_count() <= 500, "Keep this to 500 characters."

// What a request's writer fills in.
pub data Details {
  first_name: TypedFirstName,
  surname: Surname,
  story: StoryText,
  contact: Contact,
}

pub type ReplyKind = encouragement | news

pub type ReplyText = Text
  where not it.is_blank() and it.char_count() <= 1_000, "Write a reply of up to 1,000 characters."

pub type Note = Text where it.char_count() <= 500, "Keep the note to 500 characters."

// What's read on Sunday in place of the story.
pub type SundayWords = Text where it.char_count() <= 300, "Keep these words to 300 characters."

// Takes off every kind of space, including those with no width, so use it before comparing or
// saving a name, a story or words for Sunday. Stet's `trim` only knows ASCII's.
pub fn trim_any_space(text: Str) -> Str {
  unicode.trim_where(text, it => it.is_space() or it is '\u{200b}' | '\u{2060}' | '\u{feff}')
}
