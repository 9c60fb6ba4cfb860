// What the librarian knows: the villages, and the books that cover them.

pub type Name = Text
  where not it.is_blank() and it.char_count() <= 200, "must have 1 to 200 characters"

pub type VillageId = Text

pub data Village { name: Name }
