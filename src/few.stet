// A reply names only a few of the machines or hosts that are in the way.

pub const max_names = 10

// The first few names of these items, each once.
pub fn names_of<T>(items: [T], name_of: fn(T) -> Text) -> List<Text> {
  var names = List<Text>()
  add_each(edit names, items, name_of)
  names
}

// Adds those that the list doesn't have yet, until it's full.
pub fn add(edit names: List<Text>, more: [Text]) { add_each(edit names, more, name => name) }

fn add_each<T>(edit names: List<Text>, items: [T], name_of: fn(T) -> Text) {
  for item in items {
    if names.size == max_names { return }
    names.push_unique(name_of(item))
  }
}
