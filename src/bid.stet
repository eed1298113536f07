// A bid for one project.

// A form shows the message that follows each `where`.
pub type Name = Text
  where not it.is_blank() and it.char_count() <= 120, "Enter a name of up to 120 characters."

pub data Details { project: Name, client: Name, due: Moment }

pub data Bid { details: Details }
