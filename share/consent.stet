// How much the person being prayed for has agreed may be said.
pub type Consent = not_asked | full_story | first_name | nothing

pub fn Consent.is_shared(self) -> Bool { self is :full_story | :first_name }

pub table Consent.label(self) -> Str {
  :not_asked  => "Not asked yet"
  :full_story => "Full story"
  :first_name => "First name only"
  :nothing    => "Nothing shared"
}
