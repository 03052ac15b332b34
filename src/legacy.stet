// The workshop's old C module, which is in legacy/. legacy.c answers this port by calling it.
//
// Nothing is known about what it returns beyond these types, so its callers check the rest.
import glue

pub port Legacy {
  // Returns the parts of the partition that follows this one in the listing, or none after the
  // last.
  next_partition(parts: [i16]) readonly -> List<i16>?
    require parts.all(part => part > 0)

  // Returns every shape's value on the class with these cycles, in the listing's order. A value
  // that doesn't fit in a short has wrapped.
  column(cycles: [i16]) readonly -> List<i16> fails glue.LibraryError
    require cycles.all(length => length > 0)
}
