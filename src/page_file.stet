// The tree as numbered pages of one size. Page 0 is the header. Each other page comes after all
// that's below it, and before its next sibling and all that's below that. So the root is last.
//
//     header:  magic (8)  salt (4)  page size (4)  horizon (8)  height (1)  link to the root (60)
//              checksum (4)
//     page:    checksum (4)  count (4)  cars or links, and then zeros
//
// If there are bookings, the booked cars' statuses follow the pages, as one batch in the journal's
// form. The header then has another magic, and that batch's size (4) before its checksum. So a
// query can step over the bookings, and a build that knows none refuses the file.
part proofs/page_file

import io
import ./areas { Query, Radius, is_expected }
import ./bounds { Bounds }
import ./cars { Car, CarId, Time }
import ./journal
import ./layout { Layout, PageSize, car_bytes, link_bytes, page_header_bytes }
import ./nearest { Nearest }
import ./reach { Reach }
import ./records {
  Damaged, Link, car_record, checksum, checksum_bytes, checksum_of, eight_bytes, four_bytes,
  link_record,
}
import ./status { Status }
import ./tree { Page }

const magic = "MOVCARS1"
const magic_with_bookings = "MOVCARS2"

// Where each of the header's fields begins.
const salt_at = magic.size
const page_size_at = salt_at + 4
const horizon_at = page_size_at + 4
const height_at = horizon_at + 8
const root_at = height_at + 1
const booking_bytes_at = root_at + link_bytes

pub const min_header_bytes = booking_bytes_at + checksum_bytes  // with no bookings
pub const max_header_bytes = min_header_bytes + 4               // with bookings

// `height` counts the levels of pages, and is 1 if the root is a leaf.
pub data Header { salt: u32, layout: Layout, height: u8, root: Link, booking_bytes: u32 = 0 }

// The offset just past the last page.
pub fn Header.pages_end(self) -> Size { (Int(@root.page_number) + 1) * @layout.page_size }

// The offset just past the pages and the bookings, where the journal starts.
pub fn Header.end(self) -> Size { @pages_end() + @booking_bytes }

// ## The format, for proofs

// True if the file begins with this header, and its pages are those of this tree.
pub spec fn Header.has_tree(self, file: [u8], root: Page) -> Bool {
  @record().is_prefix_of(file)
    and root.entries.is_balanced(@layout, @height)
    and has_page(file, @salt, @layout, 0, @root, root)
}

// True if the file has these booked cars after its pages.
pub spec fn Header.has_bookings(self, file: [u8], booked: [Status]) -> Bool {
  if booked.is_empty() { return @booking_bytes == 0 }
  record = journal.batch_record(@salt, @pages_end(), booked)
  journal.is_batch(booked)
    and @booking_bytes == record.size
    and appears_at(file, record, @pages_end())
}

pub spec fn Header.record(self) -> [u8] {
  claim result.size == if @booking_bytes == 0 { min_header_bytes } else { max_header_bytes }

  fields = (if @booking_bytes == 0 { magic.bytes } else { magic_with_bookings.bytes })
    + four_bytes(@salt)
    + four_bytes(@layout.page_size)
    + eight_bytes(@layout.horizon)
    + [@height]
    + link_record(@root)
    + if @booking_bytes == 0 { [] } else { four_bytes(@booking_bytes) }
  fields + four_bytes(checksum_of(0, 0, fields))
}

// True if the link leads to this page in the file, and so on for each page below it. They're all
// numbered in order, from above `after`.
spec fn has_page(
  file: [u8],
  salt: u32,
  layout: Layout,
  after: Int,
  link: Link,
  page: Page,
) -> Bool {
  offset = link.page_number * layout.page_size
  if link.box != page.box or not (layout.page_size <= offset <= file.size - layout.page_size) {
    return false
  }

  bytes = file[offset..offset + layout.page_size]
  after < link.page_number
    and bytes.load_le32(0) == checksum_of(salt, offset, bytes[4..])
    and bytes.load_le32(4) == page.entries.size()
    and match page.entries {
      :leaf(cars) => every at, car in cars { car_at(bytes, at) == car }
      :branch(pages) => every at, child in pages {
        link_at(bytes, at) is some(below)
          and below.page_number < link.page_number
          and has_page(file, salt, layout, number_before(bytes, at, after), below, child)
      }
    }
}

spec fn car_at(page: [u8], at: Int) -> Car? {
  from = page_header_bytes + at * car_bytes
  if 0 <= from <= page.size - car_bytes {
    records.read_car(page[from..from + car_bytes])
  } else {
    none
  }
}

spec fn link_at(page: [u8], at: Int) -> Link? {
  from = page_header_bytes + at * link_bytes
  if 0 <= from <= page.size - link_bytes {
    records.read_link(page[from..from + link_bytes])
  } else {
    none
  }
}

// The number of the page that a branch lists before this place, or `after` for its first.
spec fn number_before(page: [u8], at: Int, after: Int) -> Int {
  if at > 0 and link_at(page, at - 1) is some(link) { link.page_number } else { after }
}

// The same, for a branch that has these links.
spec fn number_in(links: [Link], at: Int, after: Int) -> Int {
  if 0 < at <= links.size { links[at - 1].page_number } else { after }
}

// True if `part` has the same cars as `page`, or with a query, the same ones that it expects.
pub spec fn stands_for(part: Page, page: Page, query: Query?) -> Bool {
  every car: Car {
    if is_wanted(query, car) { part.copies(car) == page.copies(car) }
  }
}

spec fn is_wanted(query: Query?, car: Car) -> Bool {
  if query is some(asked) { is_expected(asked, car) } else { true }
}

// ## Writing and reading

pub fn encode(root: Page, layout: Layout, salt: u32, booked: [Status] = []) -> (Header, List<u8>) {
  spec written = result.0
  spec file = result.1
  claim written.layout == layout and written.salt == salt and written.end() == file.size
  claim if root.is_balanced(layout) { written.has_tree(file, root) }
  claim written.has_bookings(file, booked)

  var out = List.filled(layout.page_size, u8(0))
  link = put_page(edit out, root, layout, salt)
  spec pages = out
  pages_end = out.size
  if not booked.is_empty() { out.extend(journal.batch(salt, pages_end, booked)) }

  booking_bytes = u32(out.size - pages_end)
  header = Header { salt, layout, height: u8(root.height()), root: link, booking_bytes }
  record = header.encode()
  out[..record.size].copy_from(record)
  proof page_stays(pages, out, salt, layout, 0, link, root)
  (header, out)
}

fn Header.encode(self) -> List<u8> {
  claim result == @record()

  var out = List<u8>()
  out.extend(if @booking_bytes == 0 { magic } else { magic_with_bookings })
  out.put_le32(@salt)
  out.put_le32(u32(@layout.page_size))
  records.put_i64(edit out, @layout.horizon)
  out.push(@height)
  records.put_link(edit out, @root)
  if @booking_bytes > 0 { out.put_le32(@booking_bytes) }
  out.put_le32(checksum(0, 0, out))
  out
}

// Reads the header that `bytes` begin with.
pub fn read_header(bytes: [u8]) -> Header? {
  claim every header: Header {
    if header.record().is_prefix_of(bytes) { result == header }
  }

  has_bookings = bytes.starts_with(magic_with_bookings)
  if not has_bookings and not bytes.starts_with(magic) { return none }
  size = if has_bookings { max_header_bytes } else { min_header_bytes }
  checksum_at = size - checksum_bytes
  prove every header: Header {
    if header.record().is_prefix_of(bytes) {
      has_bookings == (header.booking_bytes > 0)
        and bytes[salt_at..page_size_at] == four_bytes(header.salt)
        and bytes[page_size_at..horizon_at] == four_bytes(header.layout.page_size)
        and bytes[horizon_at..height_at] == eight_bytes(header.layout.horizon)
        and if has_bookings {
          bytes[booking_bytes_at..checksum_at] == four_bytes(header.booking_bytes)
        }
    }
  }

  if try bytes.le32(checksum_at) != checksum(0, 0, bytes[..checksum_at]) { return none }
  Header {
    salt: bytes.load_le32(salt_at),
    layout: Layout {
      page_size: try PageSize.of(bytes.load_le32(page_size_at)),
      horizon: try Time.of(records.i64_at(bytes, horizon_at)),
    },
    height: bytes[height_at],
    root: try records.read_link(bytes[root_at..root_at + link_bytes]),
    booking_bytes: if has_bookings { bytes.load_le32(booking_bytes_at) } else { 0 },
  }
}

fn put_page(edit out: List<u8>, page: Page, layout: Layout, salt: u32) -> Link {
  proved require out.size >= layout.page_size and out.size % layout.page_size == 0
  claim (old out).is_prefix_of(out) and out.size == (result.page_number + 1) * layout.page_size
  spec after = (old out).size / layout.page_size - 1
  claim has_page(out, salt, layout, after, result, page)

  var body = List<u8>()
  spec var links = List<Link>()
  body.put_le32(u32(page.entries.size()))
  match page.entries {
    :leaf(cars) => for at, car in cars {
      invariant body.size == 4 + at * car_bytes and body[..4] == four_bytes(cars.size)
      invariant every done in 0..at {
        appears_at(body, car_record(cars[done]), 4 + done * car_bytes)
      }

      records.put_car(edit body, car)
    }
    :branch(pages) => for at, child in pages {
      invariant (old out).is_prefix_of(out) and out.size % layout.page_size == 0
      invariant body.size == 4 + at * link_bytes
        and body[..4] == four_bytes(pages.size)
        and links.size == at
      invariant every done in 0..at {
        appears_at(body, link_record(links[done]), 4 + done * link_bytes)
      }

      invariant out.size == (number_in(links, at, after) + 1) * layout.page_size
      invariant after <= number_in(links, at, after)
      invariant every done in 0..at { links[done].page_number <= number_in(links, at, after) }
      invariant every done in 0..at {
        has_page(out, salt, layout, number_in(links, done, after), links[done], pages[done])
      }

      spec earlier = out
      below = put_page(edit out, child, layout, salt)
      proof pages_stay(earlier, out, salt, layout, after, links, pages[..at])

      records.put_link(edit body, below)
      spec links = links + [below]
    }
  }

  padding =
    Size.of(layout.page_size - 4 - body.size) else panic("a page is split before it's too large")
  body.grow_by(padding, 0)
  offset = out.size
  spec children = out
  out.put_le32(checksum(salt, offset, body))
  out.extend(body)
  link = Link { page_number: u32(offset / layout.page_size), box: page.box }
  proof page_is_added(children, out, salt, layout, after, link, page, body, links)
  link
}

pub fn Header.read_bookings(self, file: io.File) -> List<Status> {
  claim never uses files except [files.read]
  claim every contents: List<u8>, booked: List<Status> {
    if io.holds(file.name, contents) and @has_bookings(contents, booked) {
      fails io.Error or (succeeds and result == booked)
    }
  }

  if @booking_bytes == 0 { return [] }
  offset = @pages_end()
  bytes = file.read_exact(offset, @booking_bytes) else fail Damaged { offset }
  journal.read_batch(@salt, offset, bytes) else fail Damaged { offset }
}

// Reads the whole tree, or with a query, the root and just the pages whose boxes may reach its
// area.
pub fn Header.read_tree(self, file: io.File, query: Query? = none) -> Page {
  claim never uses files except [files.read]
  claim if succeeds and query is none { result.is_balanced(@layout) }

  // Whatever is in the file, this reads no more pages than it has.
  claim io.File.read_exact.calls.size <= @root.page_number

  // A file that's as it was written is never refused, and no page is skipped that's needed.
  claim every contents: List<u8>, root: Page {
    if io.holds(file.name, contents) and @has_tree(contents, root) {
      fails io.Error or (succeeds and stands_for(result, root, query))
    }
  }

  if @root.page_number == 0 { fail Damaged { offset: 0 } }
  @read_page(file, 0, @root, @height, query)
}

// True if the file has held `contents` so far, and in those the link leads to this page.
spec fn Header.finds(
  self,
  file: io.File,
  contents: [u8],
  after: Int,
  link: Link,
  height: Int,
  page: Page,
) -> Bool {
  io.holds(file.name, contents)
    and has_page(contents, @salt, @layout, after, link, page)
    and page.entries.is_balanced(@layout, height)
}

// The pages below this one have to be numbered between `after` and it, so none is read twice.
fn Header.read_page(
  self,
  file: io.File,
  after: u32,
  link: Link,
  height: Int,
  query: Query?,
) -> Page {
  proved require after < link.page_number
  claim io.File.read_exact.calls.size <= link.page_number - after
  claim if succeeds and query is none { result.entries.is_balanced(@layout, max(height, 1)) }
  claim every contents: List<u8>, page: Page {
    if @finds(file, contents, after, link, height, page) {
      fails io.Error or (succeeds and stands_for(result, page, query))
    }
  }

  offset = Int(link.page_number) * @layout.page_size
  bytes = @read_bytes(file, offset)

  // Queries trust the link's box, so it has to be the one that the page's entries give.
  time = link.box.time
  if height <= 1 {
    cars = read_entries(bytes, car_bytes, records.read_car) else fail Damaged { offset }
    prove every contents: List<u8>, page: Page {
      if @finds(file, contents, after, link, height, page) { page.entries == :leaf(cars) }
    }

    leaf = Page.at_time(:leaf(cars), time)
    if leaf.box != link.box { fail Damaged { offset } }
    return leaf
  }

  links = read_entries(bytes, link_bytes, records.read_link) else fail Damaged { offset }
  prove every at in 0..links.size { link_at(bytes, at) == links[at] }
  prove every at in 0..links.size {
    number_before(bytes, at, after) == number_in(links, at, after)
  }

  prove every contents: List<u8>, page: Page {
    if @finds(file, contents, after, link, height, page) {
      page.entries is :branch(children)
        and children.size == links.size
        and every at in 0..links.size {
          has_page(contents, @salt, @layout, number_in(links, at, after), links[at], children[at])
            and links[at].page_number < link.page_number
            and links[at].box == children[at].box
        }
    }
  }

  var box = Bounds.empty(time), pages = List<Page>()
  for at, child in links {
    invariant after <= number_in(links, at, after) < link.page_number
    invariant io.File.read_exact.calls.size <= 1 + number_in(links, at, after) - after
    invariant if query is none {
      pages.size == at and every page in pages { page.entries.is_balanced(@layout, height - 1) }
    }

    invariant every contents: List<u8>, page: Page {
      if @finds(file, contents, after, link, height, page) and page.entries is :branch(children) {
        box == bounds.union_at(page.entries.boxes(time)[..at], time) and every car: Car {
          if is_wanted(query, car) {
            pages.sum(done => done.copies(car)) == children[..at].sum(done => done.copies(car))
          }
        }
      }
    }

    previous = if at == 0 { after } else { links[at - 1].page_number }
    if not (previous < child.page_number < link.page_number) { fail Damaged { offset } }

    box = box.union(child.box.at(time))
    if query is some(asked) and not child.box.may_match(asked) { continue }
    pages.push(@read_page(file, previous, child, height - 1, query))
  }

  if links.size < 2 or box != link.box { fail Damaged { offset } }
  Page.at_time(:branch(pages), time)
}

// Like `Page.reach`, but it reads just the pages that it visits. `newer` has the cars that have
// changed since the pages were written, with none for one that's gone.
pub fn Header.reach(self, file: io.File, wanted: Nearest, newer: Map<CarId, Car?>) -> Radius {
  claim never uses files except [files.read]
  claim if succeeds { result <= wanted.circle.radius }

  // Whatever is in the file, this reads no more pages than it has.
  claim io.File.read_exact.calls.size <= @root.page_number

  var reach = Reach<(u32, Int)>.new(wanted)
  for _, entry in newer {
    if entry is some(car) { reach.add_car(car) }
  }

  reach.add_page(@root.box, (@root.page_number, @height))
  for _ in 0..@root.page_number {
    (page_number, height) = reach.next_page() else break
    offset = Int(page_number) * @layout.page_size
    bytes = @read_bytes(file, offset)
    if height <= 1 {
      cars = read_entries(bytes, car_bytes, records.read_car) else fail Damaged { offset }
      for car in cars {
        if not newer.has(car.id) { reach.add_car(car) }
      }
    } else {
      links = read_entries(bytes, link_bytes, records.read_link) else fail Damaged { offset }
      for link in links { reach.add_page(link.box, (link.page_number, height - 1)) }
    }
  }

  reach.radius
}

fn Header.read_bytes(self, file: io.File, offset: Size) -> List<u8> {
  bytes = file.read_exact(offset, @layout.page_size) else fail Damaged { offset }
  if bytes.load_le32(0) != checksum(@salt, offset, bytes[4..]) { fail Damaged { offset } }
  bytes
}

spec fn entry_at(page: [u8], at: Int, entry_bytes: Int) -> [u8] {
  from = page_header_bytes + at * entry_bytes
  if 0 <= from <= from + entry_bytes <= page.size { page[from..from + entry_bytes] } else { [] }
}

fn read_entries<T: Owned>(page: [u8], entry_bytes: Size, read_entry: fn([u8]) -> T?) -> List<T>? {
  proved require entry_bytes > 0 and page.size >= page_header_bytes
  spec stated = Int(page.load_le32(4))
  claim if result is some(entries) {
    entries.size == stated
      and every at in 0..stated { read_entry(entry_at(page, at, entry_bytes)) == entries[at] }
  } else {
    page.size < page_header_bytes + stated * entry_bytes
      or any at in 0..stated { read_entry(entry_at(page, at, entry_bytes)) is none }
  }

  claim if result is some(entries) { page_header_bytes + entries.size * entry_bytes <= page.size }

  count = Int(page.load_le32(4))
  used = try page.slice(page_header_bytes, page_header_bytes + count * entry_bytes)
  var entries = List<T>()
  for next in 0..count {
    entry = used[next * entry_bytes..(next + 1) * entry_bytes]
    entries.push(try read_entry(entry))
  }

  entries
}
