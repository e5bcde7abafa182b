// What's wrong with a line of a show file, in words for its author.
pub data Mistake { message: Text }

pub fn mistake(message: Str) -> Mistake { Mistake { message } }
