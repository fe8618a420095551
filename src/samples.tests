// Passages that the tests of several modules use.

pub const alice: Str = embed "../passages/alice.txt"
pub const fox = "the quick brown fox jumps over a lazy dog and then runs home\n"
pub const alphabet = "a b c d e f g h i j k l m n o p q r s t u v w x y z"
