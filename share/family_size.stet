// How large a family's data may grow. These keep filling a box quick.
pub const max_children = 12
pub const max_things = 200
pub const max_wishes = 20
pub const max_surprises = 50
