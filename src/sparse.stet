// A long list whose items all start as one value. It only allocates the pages that are written to,
// so a short trip doesn't pay for the size of the network.

const page_size = 256

pub type SparseList<T: Copy + Owned> {
  pub readonly size: Size,
  blank: T,
  pages: List<Box<[T; page_size]>?>,
}

pub fn SparseList.new<T: Copy + Owned>(size: Size, take blank: T) -> SparseList<T> {
  claim result.size == size and every i in 0..size { identical(result.item(i), old blank) }

  SparseList { size, blank, pages: List.filled(size.ceil_div(page_size), none) }
}

pub spec fn SparseList.item(self, index: Int) -> T {
  opaque
  if index < 0 or index / page_size >= @pages.size { return @blank }
  if @pages[index / page_size] is some(page) { page[index % page_size] } else { @blank }
}

pub fn SparseList.at(self, index: Size) -> T {
  require index < @size
  claim identical(result, @item(index))

  if @pages[index / page_size] is some(page) { page[index % page_size] } else { @blank }
}

pub fn SparseList.set(edit self, index: Size, take value: T) {
  require index < @size
  claim @size == old @size and identical(@item(index), old value)
  claim every i in 0..@size {
    if i != index { identical(@item(i), (old self).item(i)) }
  }

  edit slot = @pages[index / page_size]
  if slot is none { slot = Box.of([@blank; page_size]) }
  if edit slot is some(page) { page[index % page_size] = value }
}
