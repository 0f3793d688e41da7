// How much the person being prayed for has agreed may be said.
pub type Consent = not_asked | full_story | first_name | nothing

pub fn Consent.is_shared(self) -> Bool {
  // The rules and the mutations both call this, so only this claim would notice a slip in it.
  claim result == (self is not :not_asked and self is not :nothing)

  self is :full_story | :first_name
}

// An answer like this can't share anything new, so it never waits for the visitor to look again.
pub fn Consent.takes_back(self, news_rule: NewsRule?, current: Consent) -> Bool {
  match self {
    :nothing => true
    :first_name => current is :full_story
    :full_story => current is :full_story and news_rule == :check_first
    :not_asked => false
  }
}

pub table Consent.label(self) -> Str {
  :not_asked  => "Not asked yet"
  :full_story => "Full story"
  :first_name => "First name only"
  :nothing    => "Nothing shared"
}

// What someone who agrees to the full story wants done with later news.
pub type NewsRule = straight_up | check_first

pub table NewsRule.label(self) -> Str {
  :straight_up => "News can go straight up"
  :check_first => "Check news first"
}

// Why a piece of news isn't shared with the story.
pub type Hold = waiting | kept_private

// What the person said about one piece of news.
pub type Verdict = share | keep_private

pub table Verdict.label(self) -> Str {
  :share        => "Share it"
  :keep_private => "Keep it private"
}
