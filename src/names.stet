// What visitors and villages may be called.

// Other players see a name, so it has nothing that could make it pass for a message.
pub type Name = Text
  where 1 <= it.size <= 20 and it.bytes.all(byte => byte is 'a'..='z' | '0'..='9' | '-')
