// Finds the id that a list has most often.

// Returns the id, and how often it's listed.
pub fn most_common(ids: [Size]) -> (Size, Int)? {
  claim if result is some((id, count)) { ids.has(id) and 0 <= count <= ids.size }

  var counts = Map<Size, Int>()
  for id in ids { counts.increment(id) }
  entries = counts.entry_list()
  most = try entries.max_by(entry => entry.value)
  (most.key, most.value)
}
