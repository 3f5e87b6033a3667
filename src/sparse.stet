// A long list whose items all start as one value. It only allocates the pages that are written to,
// so a short trip doesn't pay for the size of the network.

const page_size = 256

pub type SparseList<T: Copy + Owned> {
  pub readonly size: Size,
  blank: T,
  pages: List<Box<[T; page_size]>?>,
}

pub fn SparseList.new<T: Copy + Owned>(size: Size, take blank: T) -> SparseList<T> {
  SparseList { size, blank, pages: List.filled(size.ceil_div(page_size), none) }
}

pub fn SparseList.at(self, index: Size) -> T {
  require index < @size

  if @pages[index / page_size] is some(page) { page[index % page_size] } else { @blank }
}

pub fn SparseList.set(edit self, index: Size, take value: T) {
  require index < @size

  edit slot = @pages[index / page_size]
  if slot is none { slot = Box.of([@blank; page_size]) }
  if edit slot is some(page) { page[index % page_size] = value }
}
