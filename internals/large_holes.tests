pub fn has_empty_set(large: LargeHoles) -> Bool { large.set.is_empty() }
