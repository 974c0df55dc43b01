// The tree as numbered pages of one size. Page 0 is the header, each other page comes before its
// parent, and the root is last.
//
//     header:  magic (8)  salt (4)  page size (4)  horizon (8)  height (1)  link to the root (60)
//              checksum (4)
//     page:    checksum (4)  count (4)  cars or links, and then zeros
import io
import ./areas { Query }
import ./bounds { Bounds }
import ./cars { Time }
import ./layout { Layout, PageSize, car_bytes, link_bytes, page_header_bytes }
import ./records { Damaged, Link, checksum }
import ./tree { Page }

const magic = "MOVCARS1"
pub const header_bytes = 89

// `height` counts the levels of pages, and is 1 if the root is a leaf.
pub data Header { salt: u32, layout: Layout, height: u8, root: Link }

// The offset just past the last page.
pub fn Header.end(self) -> Size { (Int(@root.page_number) + 1) * @layout.page_size }

pub fn encode(root: Page, layout: Layout, salt: u32) -> (Header, List<u8>) {
  var out = List.filled(layout.page_size, u8(0))
  link = put_page(edit out, root, layout, salt)
  header = Header { salt, layout, height: u8(root.height()), root: link }
  out[..header_bytes].copy_from(header.encode())
  (header, out)
}

fn Header.encode(self) -> List<u8> {
  var out = copy magic.bytes
  out.put_le32(@salt)
  out.put_le32(u32(@layout.page_size))
  records.put_i64(edit out, @layout.horizon)
  out.push(@height)
  records.put_link(edit out, @root)
  out.put_le32(checksum(0, 0, out))
  out
}

pub fn read_header(bytes: [u8]) -> Header? {
  if bytes.size != header_bytes or not bytes.starts_with(magic) { return none }
  if bytes.load_le32(85) != checksum(0, 0, bytes[..85]) { return none }
  Header {
    salt: bytes.load_le32(8),
    layout: Layout {
      page_size: try PageSize.of(bytes.load_le32(12)),
      horizon: try Time.of(records.i64_at(bytes, 16)),
    },
    height: bytes[24],
    root: try records.read_link(bytes[25..85]),
  }
}

fn put_page(edit out: List<u8>, page: Page, layout: Layout, salt: u32) -> Link {
  var body = List<u8>()
  body.put_le32(u32(page.entries.size()))
  match page.entries {
    :leaf(cars) => for car in cars { records.put_car(edit body, car) }
    :branch(pages) => for child in pages {
      records.put_link(edit body, put_page(edit out, child, layout, salt))
    }
  }

  padding =
    Size.of(layout.page_size - 4 - body.size) else panic("a page is split before it's too large")
  body.grow_by(padding, 0)
  offset = out.size
  out.put_le32(checksum(salt, offset, body))
  out.extend(body)
  Link { page_number: u32(offset / layout.page_size), box: page.box }
}

// Reads the whole tree, or with a query, the root and just the pages whose boxes may reach its
// area.
pub fn Header.read_tree(self, file: io.File, query: Query? = none) -> Page {
  claim if succeeds and query is none { result.is_balanced(@layout) }

  @read_page(file, @root, @height, query)
}

fn Header.read_page(self, file: io.File, link: Link, height: Int, query: Query?) -> Page {
  claim if succeeds and query is none { result.entries.is_balanced(@layout, max(height, 1)) }

  offset = Int(link.page_number) * @layout.page_size
  bytes = file.read_exact(offset, @layout.page_size) else fail Damaged { offset }
  if bytes.load_le32(0) != checksum(@salt, offset, bytes[4..]) { fail Damaged { offset } }

  // Queries trust the link's box, so it has to be the one that the page's entries give.
  time = link.box.time
  if height <= 1 {
    cars = read_entries(bytes, car_bytes, records.read_car) else fail Damaged { offset }
    page = Page.of(:leaf(cars), time)
    if page.box != link.box { fail Damaged { offset } }
    return page
  }

  links = read_entries(bytes, link_bytes, records.read_link) else fail Damaged { offset }
  var box = Bounds.empty(time), pages = List<Page>()
  for at, child in links {
    invariant if query is none {
      pages.size == at and every page in pages { page.entries.is_balanced(@layout, height - 1) }
    }

    box = box.union(child.box.at(time))
    if query is some(asked) and not child.box.may_match(asked) { continue }
    pages.push(@read_page(file, child, height - 1, query))
  }

  if links.size < 2 or box != link.box { fail Damaged { offset } }
  Page.of(:branch(pages), time)
}

fn read_entries<T: Owned>(page: [u8], entry_bytes: Size, read_entry: fn([u8]) -> T?) -> List<T>? {
  proved require entry_bytes > 0
  claim if result is some(entries) { page_header_bytes + entries.size * entry_bytes <= page.size }

  count = Int(page.load_le32(4))
  used = try page.slice(page_header_bytes, page_header_bytes + count * entry_bytes)
  var entries = List<T>()
  for entry in used.chunks(entry_bytes) {
    invariant entries.size + _rest.remaining().size == count

    entries.push(try read_entry(entry))
  }

  entries
}
