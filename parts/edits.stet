// Changes to settings.
part of probation

// What a change does to one field.
pub type Edit<Value: Owned> = set(Value) | unset

fn apply<Value: Owned + Copy>(edit settings: Map<Text, Value>, changes: Map<Text, Edit<Value>>) {
  claim every field, change in changes { shows(settings, field, change) }
  claim every field: Text {
    changes.has(field) or identical(settings.get(field), (old settings).get(field))
  }

  for field, change in changes {
    match change {
      :set(value) => settings[field] = value
      :unset => settings.swap_remove(field)
    }
  }
}

fn overlap<Value: Owned>(a: Map<Text, Edit<Value>>, b: Map<Text, Edit<Value>>) -> Bool {
  a.any((field, _) => b.has(field))
}

// Whether the two give some field different values.
fn conflict<Value: Owned + Equal>(a: Map<Text, Edit<Value>>, b: Map<Text, Edit<Value>>) -> Bool {
  claim result == disagrees(a, b)

  a.any((field, change) => b.get(field) is some(other) and not is_same(change, other))
}

// Whether the two give the same values to the same fields.
fn are_same<Value: Owned + Equal>(a: Map<Text, Edit<Value>>, b: Map<Text, Edit<Value>>) -> Bool {
  claim result == has_same_values(a, b)

  proof sizes_match(a, b)

  // The sizes come first, since in a chain of trials each combination includes all those before it.
  a.size == b.size
    and a.all((field, change) => b.get(field) is some(other) and is_same(change, other))
}

// If the second has all of the first's fields, it has no others just when it's of the same size.
proof fn sizes_match<Value: Owned>(a: Map<Text, Edit<Value>>, b: Map<Text, Edit<Value>>) {
  claim if every field, _ in a { b.has(field) } {
    (a.size == b.size) == every field, _ in b { a.has(field) }
  }

  if every field, _ in a { b.has(field) } { pigeonhole(a.keys(), field => field, b.keys()) }
  if every field, _ in b { a.has(field) } { pigeonhole(b.keys(), field => field, a.keys()) }
}

// Returns the edit that would give a field the value that it has.
fn current<Value: Owned + Copy>(settings: Map<Text, Value>, field: Str) -> Edit<Value> {
  if settings.get(field) is some(value) { :set(value) } else { :unset }
}

// Returns the values that the settings have in the fields of these changes.
fn values_in<Value: Owned + Copy>(
  settings: Map<Text, Value>,
  changes: Map<Text, Edit<Value>>,
) -> Map<Text, Edit<Value>> {
  claim has_same_fields(result, changes) and shows_all(settings, result)

  var values = Map<Text, Edit<Value>>()
  for field, _ in changes { values[field] = current(settings, field) }
  values
}

// Whether a field already is as this edit would make it.
fn has_value<Value: Owned + Copy + Equal>(
  settings: Map<Text, Value>,
  field: Str,
  change: Edit<Value>,
) -> Bool {
  is_same(current(settings, field), change)
}

// Whether the settings already are as the changes would make them.
fn holds<Value: Owned + Copy + Equal>(
  settings: Map<Text, Value>,
  changes: Map<Text, Edit<Value>>,
) -> Bool {
  claim result == shows_all(settings, changes)

  changes.all((field, change) => has_value(settings, field, change))
}

// Whether the changes give this field a value that the settings don't have.
fn lacks<Value: Owned + Copy + Equal>(
  settings: Map<Text, Value>,
  changes: Map<Text, Edit<Value>>,
  field: Str,
) -> Bool {
  changes.get(field) is some(change) and not has_value(settings, field, change)
}

// Returns a field whose value the settings lack, if there is one. It tries the likely one first.
fn lacking_field<Value: Owned + Copy + Equal>(
  settings: Map<Text, Value>,
  changes: Map<Text, Edit<Value>>,
  likely: Text?,
) -> Text? {
  claim if result is some(field) {
    lacks(settings, changes, field)
  } else {
    shows_all(settings, changes)
  }

  if likely is some(field) and lacks(settings, changes, field) { return field }
  for field, change in changes {
    if not has_value(settings, field, change) { return field }
  }

  none
}

// No new trial has a NaN, but a saved one or its failure may, and `==` alone would never match it.
fn is_same<T: Equal>(a: T, b: T) -> Bool { a == b or (a != a and b != b) }
