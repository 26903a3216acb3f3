// The kinds of text that people type. A form shows the message that follows each `where`.

pub type Name = Text
  where not it.is_blank() and it.char_count() <= 60, "Enter a name of up to 60 characters."

pub type Title = Text
  where not it.is_blank() and it.char_count() <= 140, "Say what's wrong, in up to 140 characters."

pub type Note = Text where it.char_count() <= 4_000, "Keep this to 4,000 characters."

pub type Reason = Text
  where not it.is_blank() and it.char_count() <= 4_000, "Write a few words, up to 4,000 characters."
