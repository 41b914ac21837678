// How work and scratch space are sized.

// The size of each part, if some items are shared evenly among as few parts as will hold them.
pub inline fn even_share(count: Size, most: Size) -> Size {
  require most > 0
  claim 1 <= result <= most

  if count <= most { most } else { count.ceil_div(count.ceil_div(most)) }
}

// Where each of those parts starts, and then where the last one ends.
pub fn even_cuts(count: Size, most: Size) -> List<Size> {
  require most > 0
  claim result.size > 0 and result[0] == 0 and result[result.size - 1] == count
  claim every n in 1..result.size { result[n - 1] < result[n] <= count }

  share = even_share(count, most)
  var cuts: List<Size> = [0], at: Size = 0
  while at < count {
    at = min(at + share, count)
    cuts.push(at)
  }

  cuts
}

// Grows a scratch list to at least some size. It goes in large steps, since each new size of block
// costs a copy, and leaves more memory in the allocator's caches.
pub inline fn make_room<T: Plain>(edit scratch: List<T>, size: Size, spare: T) {
  claim scratch.size >= max(size, old scratch.size)
  claim every at in 0..old scratch.size { identical(scratch[at], (old scratch)[at]) }

  if scratch.size < size {
    scratch.grow_to(1 << (max(size, 128) - 1).bit_width(), spare)
  }
}
