import random
import system { FakeDisk }
import ./areas { Circle }
import ./cars { Car }
import ./index { Index }
import ./samples { any_change, small_pages }
import ./traffic

with Fs, Disk, FileInfo, FileControl = FakeDisk.new()

fn busy_index(seed: Int, steps: Int) -> Index {
  var rng = random.new(seed), index = Index.new(small_pages)
  for step in 0..steps { _ = index.apply(any_change(edit rng, 80, step / 10)) }
  index
}

fn opened(file: [u8]) -> io.File {
  Fs.write_file("index", file)
  io.open("index")
}

fn decode(file: [u8]) -> Page {
  header = read_header(file.first_items(min_header_bytes)) else fail Damaged { offset: 0 }
  header.read_tree(opened(file))
}

test "a tree reads back page for page" (seed: u32, steps: u8, salt: u32) {
  index = busy_index(seed, steps)
  (header, file) = encode(index.root, small_pages, salt)
  expect read_header(file[..min_header_bytes]) == header and header.end() == file.size
  expect decode(file) == index.root
}

test "full pages read back, whatever is left over at their ends" {
  layout = Layout { page_size: each(256..=320), horizon: 120 }
  var index = Index.new(layout)
  traffic.drive(200, 5, 1, change => _ = index.apply(change))
  expect decode(encode(index.root, layout, 7).1) == index.root
}

test "any changed byte is noticed, unless it's the header's padding" {
  index = busy_index(1, 40)
  var file = encode(index.root, small_pages, 7).1
  for at in 0..file.size {
    file[at] ^= 0x10
    if min_header_bytes <= at < small_pages.page_size {
      expect decode(file) == index.root
    } else {
      expect decode(file) fails Damaged { offset: at - at % small_pages.page_size }
    }

    file[at] ^= 0x10
  }

  expect decode(file[..file.size - 1]) fails Damaged { .. }
}

test "a box that doesn't fit its page is refused, even with a good checksum" {
  var (header, file) = encode(busy_index(1, each(4, 60)).root, small_pages, 7)
  header.root.box.x.high -= 1
  file[..min_header_bytes].copy_from(header.encode())
  expect decode(file) fails Damaged { offset: header.end() - small_pages.page_size }
}

test "a page with an impossible count or number is refused, even with a good checksum" {
  var (header, file) = encode(busy_index(1, each(4, 60)).root, small_pages, 7)
  root = header.end() - small_pages.page_size

  // The count is at byte 4, and byte 19 is part of the first car's or link's time.
  (at, number) = each((4, u32(0)), (4, 8), (4, 0xffff_ffff), (19, 0xffff_ffff))
  file.store_le32(root + at, number)
  file.store_le32(root, checksum(7, root, file[root + 4..]))
  expect decode(file) fails Damaged { offset: root }
}

test "a branch with just one page is refused" {
  leaf = busy_index(1, 4).root
  expect decode(encode(Page.at_time(:branch([leaf]), 0), small_pages, 7).1) fails Damaged { .. }
}

// A file with good checksums whose pages are empty leaves, or branches that list these pages.
fn linked_file(pages: [List<u32>], height: u8) -> List<u8> {
  var file = List.filled(small_pages.page_size, u8(0))
  for numbers in pages {
    var body = List<u8>()
    body.put_le32(u32(numbers.size))
    for page_number in numbers {
      records.put_link(edit body, Link { page_number, box: Bounds.empty(0) })
    }

    body.grow_to(small_pages.page_size - 4, 0)
    file.put_le32(checksum(7, file.size, body))
    file.extend(body)
  }

  root = Link { page_number: u32(pages.size), box: Bounds.empty(0) }
  file[..min_header_bytes].copy_from(Header { salt: 7, layout: small_pages, height, root }.encode())
  file
}

test "a page that's linked to twice is refused, so a small file can't read as a huge tree" {
  expect decode(linked_file([[], [], [1, 2], [], [], [4, 5], [3, 6]], 3)).height() == 3

  pages: List<List<u32>> =
    each([[], [1, 1, 1, 1], [2, 2, 2, 2]], [[], [], [1, 2], [], [2, 4], [3, 5]])

  expect decode(linked_file(pages, 3)) fails Damaged { .. }
}

test "the walk to the nearest cars ends, even if the pages link in a ring" {
  var file = linked_file([[], [1, 1]], 255), link = List<u8>()
  (page, car) = (2 * small_pages.page_size, Car { id: 1, time: 0, x: 0, y: 0, vx: 0, vy: 0 })
  root = Link { page_number: 2, box: Bounds.of_car(car, 0) }
  for _ in 0..2 { records.put_link(edit link, root) }
  file[page + page_header_bytes..][..link.size].copy_from(link)
  file.store_le32(page, checksum(7, page, file[page + 4..]))

  header = Header { salt: 7, layout: small_pages, height: 255, root }
  wanted = Nearest { circle: Circle { x: 0, y: 0, radius: 9 }, time: 0, since: 0, count: 1 }
  expect header.reach(opened(file), wanted, Map()) == 9
  expect header.read_tree(opened(file), wanted.near(9)) fails Damaged { .. }
}

test "a query two minutes ahead reads a small part of the pages" {
  layout = Layout { page_size: 512, horizon: 120 }
  var index = Index.new(layout)
  traffic.drive(2000, 20, 1, change => _ = index.apply(change))
  (header, file) = encode(index.root, layout, 7)

  query = Query { area: :circle(Circle { x: 25_000, y: 13_000, radius: 1000 }), time: 140 }
  var found = List<Car>()
  header.read_tree(opened(file), query).search(query, edit found)
  expect not found.is_empty() and found.sorted_by(car => car.id) == index.search(query)
  expect 0 < 4 * Disk.read_at.calls.size < file.size / layout.page_size
}
