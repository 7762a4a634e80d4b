// When two ways of typing a name or a sail number are the same one.
//
// The store's rules and the claims don't use this, so that a slip here isn't in them too.
import unicode

// Case and outer spaces don't count.
pub fn is_same_name(one: Str, another: Str) -> Bool {
  unicode.name_key(one) == unicode.name_key(another)
}

test is_same_name {
  "Mia", " MIA " => true
  "Mia", "Mía"   => false
  "Mia", "M ia"  => false
}
