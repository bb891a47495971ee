// Changes to settings.
part of probation

// What a change does to one field.
pub type Edit<Value: Owned> = set(Value) | unset

fn apply<Value: Owned + Copy>(edit settings: Map<Text, Value>, changes: Map<Text, Edit<Value>>) {
  for field, change in changes {
    match change {
      :set(value) => settings[field] = value
      :unset => settings.swap_remove(field)
    }
  }
}

fn overlap<Value: Owned>(a: Map<Text, Edit<Value>>, b: Map<Text, Edit<Value>>) -> Bool {
  a.any((field, _) => b.has(field))
}
