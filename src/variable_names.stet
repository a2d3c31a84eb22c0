// How variables are named, and when two names may be the same variable's.

pub const name_bytes = ascii_set_where(c => c is 'a'..='z' | 'A'..='Z' | '0'..='9' | '_')

pub fn is_name(text: Str) -> Bool {
  not text.is_empty() and text.bytes.all(b => name_bytes.has(b))
}

// A script can't refer to a name that has this in it.
const tag_mark: u8 = '\n'

// Returns the name of a variable in which the checker sets a value aside. The tag tells it from
// others with that name.
pub fn hidden(name: Str, tag: Str) -> Text { "{name}{Char(tag_mark)}{tag}" }

// Returns the name without any tag.
pub fn shown(name: Str) -> Str { name.cut(tag_mark).0 }

// PowerShell ignores a name's case, and so do these two collections. Other shells don't, but where
// the question is only whether a variable may matter, taking $a for $A just costs a little work.
fn key(name: Str) -> Text { name.lower_ascii() }

pub type NameSet { keys: Set<Text> = Set() }

pub fn NameSet.new() -> NameSet { NameSet {} }

pub fn NameSet.is_empty(self) -> Bool { @keys.is_empty() }

pub fn NameSet.has(self, name: Str) -> Bool { @keys.has(key(name)) }

// Returns whether it's new.
pub fn NameSet.add(edit self, name: Str) -> Bool { @keys.add(key(name)) }

pub fn NameSet.extend(edit self, names: [Text]) {
  for name in names { @keys.add(key(name)) }
}

pub fn NameSet.remove(edit self, name: Str) { _ = @keys.swap_remove(key(name)) }

pub type NameMap<T> { by_key: Map<Text, T> = Map() }

pub fn NameMap.new<T>() -> NameMap<T> { NameMap {} }

pub fn NameMap.get(self, name: Str) -> read T? { @by_key.get(key(name)) }

pub fn NameMap.put(edit self, name: Str, take value: T) { @by_key[key(name)] = value }

pub fn NameMap.get_or_insert(edit self, name: Str, take value: T) -> edit T {
  @by_key.get_or_insert(key(name), value)
}
