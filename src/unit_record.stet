// The record of an opened unit.

pub type Seal = Text
  where not it.is_blank() and it.char_count() <= 20, "Enter a seal number of up to 20 characters."

pub type Contents = Text
  where not it.is_blank() and it.char_count() <= 2000,
    "Enter the contents, in up to 2,000 characters."

// What the recorder writes, and the witness signs.
pub data Inventory { seal: Seal, contents: Contents }

pub data UnitRecord { inventory: Inventory, signed_at: Moment? = none }
