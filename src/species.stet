// Species go by number. The phones have their names.

pub type Species = Int where 1 <= it <= 65_535
