// The workshop's old C module, which is in legacy/. legacy.c answers this port by calling it.
//
// Nothing is known about what it returns beyond these types, so its callers check the rest.

pub port Legacy {
  // Returns the parts of the partition that follows this one in the listing, or none after the
  // last.
  next_partition(parts: [i16]) readonly -> List<i16>?
}
