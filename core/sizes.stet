// How work and scratch space are sized.

// The size of each part, if some items are shared evenly among as few parts as will hold them.
pub inline fn even_share(count: Size, most: Size) -> Size {
  require most > 0
  claim 1 <= result <= most

  if count <= most { most } else { count.ceil_div(count.ceil_div(most)) }
}

// Grows a scratch list to at least some size. It goes in large steps, since each new size of block
// costs a copy, and leaves more memory in the allocator's caches.
pub inline fn make_room<T: Plain>(edit scratch: List<T>, size: Size, spare: T) {
  if scratch.size < size {
    scratch.grow_to(1 << (max(size, 128) - 1).bit_width(), spare)
  }
}
