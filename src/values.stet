// The kinds of value that requests carry. A request with one that's out of range gets 400.

pub type Name = Text where 1 <= it.char_count() <= 100
