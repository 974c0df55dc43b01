// The steps in the proof that the pages read back.
part of page_file

// A page stays as it is when the header is written, or the file grows.
proof fn page_stays(
  file: [u8],
  later: [u8],
  salt: u32,
  layout: Layout,
  after: Int,
  link: Link,
  page: Page,
) {
  require layout.page_size <= file.size <= later.size
  require later[layout.page_size..file.size] == file[layout.page_size..]
  require has_page(file, salt, layout, after, link, page)
  claim has_page(later, salt, layout, after, link, page)

  offset = link.page_number * layout.page_size
  bytes = file[offset..offset + layout.page_size]
  if page.entries is :branch(pages) {
    prove every at, child in pages {
      link_at(bytes, at) is some(below)
        and has_page(later, salt, layout, number_before(bytes, at, after), below, child)
    } by {
      if link_at(bytes, at) is some(below) {
        page_stays(file, later, salt, layout, number_before(bytes, at, after), below, child)
      }
    }
  }
}

proof fn pages_stay(
  file: [u8],
  later: [u8],
  salt: u32,
  layout: Layout,
  after: Int,
  links: [Link],
  pages: [Page],
) {
  require layout.page_size <= file.size, file.is_prefix_of(later), links.size == pages.size
  require every at in 0..pages.size {
    has_page(file, salt, layout, number_in(links, at, after), links[at], pages[at])
  }

  claim every at in 0..pages.size {
    has_page(later, salt, layout, number_in(links, at, after), links[at], pages[at])
  } by {
    page_stays(file, later, salt, layout, number_in(links, at, after), links[at], pages[at])
  }
}

// The last step of `put_page`, which adds a page's checksum and body to a file that has its
// children.
proof fn page_is_added(
  file: [u8],
  later: [u8],
  salt: u32,
  layout: Layout,
  after: Int,
  link: Link,
  page: Page,
  body: [u8],
  links: [Link],
) {
  require link.page_number * layout.page_size == file.size >= layout.page_size, link.box == page.box
  require after < link.page_number
  require later == file + four_bytes(checksum_of(salt, file.size, body)) + body
  require body.size == layout.page_size - 4,
    body[..4] == four_bytes(page.entries.size()),
    page.entries.size() < 1 << 32
  require match page.entries {
    :leaf(cars) => every at, car in cars { appears_at(body, car_record(car), 4 + at * car_bytes) }
    :branch(pages) => links.size == pages.size and every at in 0..pages.size {
      appears_at(body, link_record(links[at]), 4 + at * link_bytes)
        and links[at].page_number < link.page_number
        and has_page(file, salt, layout, number_in(links, at, after), links[at], pages[at])
    }
  }

  claim has_page(later, salt, layout, after, link, page)

  bytes = later[file.size..file.size + layout.page_size]
  prove bytes[4..] == body
  prove bytes.load_le32(0) == checksum_of(salt, file.size, body)
  prove bytes.load_le32(4) == page.entries.size()
  match page.entries {
    :leaf(cars) => {
      prove every at, car in cars { car_at(bytes, at) == car }
    }
    :branch(pages) => {
      pages_stay(file, later, salt, layout, after, links, pages)
      prove every at in 0..pages.size { link_at(bytes, at) == links[at] }
      prove every at in 0..pages.size {
        number_before(bytes, at, after) == number_in(links, at, after)
      }

      prove every at, child in pages {
        link_at(bytes, at) is some(below)
          and below.page_number < link.page_number
          and has_page(later, salt, layout, number_before(bytes, at, after), below, child)
      }
    }
  }
}

// What's added to a file doesn't disturb its tree.
pub proof fn tree_stays(header: Header, file: [u8], added: [u8], root: Page) {
  require header.has_tree(file, root)
  claim header.has_tree(file + added, root)

  page_stays(file, file + added, header.salt, header.layout, 0, header.root, root)
}
