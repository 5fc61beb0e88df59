// Telling whether two names are the same. Working out a name's key is slow, above all in Thai, so
// whatever compares every tray with every other works the keys out beforehand.
import unicode

pub type Keys { known: Map<Text, Text> }
  claim every name, key in @known { key == unicode.name_key(name) }

pub fn Keys.new(names: [Text] = []) -> Keys {
  var known = Map<Text, Text>()
  for name in names { known[name] = unicode.name_key(name) }

  Keys { known }
}

pub fn Keys.is_key_of(self, key: Str, name: Str) -> Bool {
  // Knowing a name beforehand changes only the speed.
  claim result == (unicode.name_key(name) == key)

  if @known.get(name) is some(found) { found == key } else { unicode.name_key(name) == key }
}
