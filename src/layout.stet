// The choices that are made when an index is created, and how much fits in a page.
import ./cars { Time }

pub type PageSize = Int where 256 <= it <= 65_536

// `horizon` is how far ahead queries usually look. The tree is arranged to be quickest for those.
pub data Layout { page_size: PageSize, horizon: Time }

pub const page_header_bytes = 8
pub const car_bytes = 32
pub const link_bytes = 60

pub fn Layout.cars_per_page(self) -> Size {
  claim @fills_a_page(result, car_bytes)

  (@page_size - page_header_bytes) / car_bytes
}

pub fn Layout.links_per_page(self) -> Size {
  claim @fills_a_page(result, link_bytes)

  (@page_size - page_header_bytes) / link_bytes
}

// True if this many entries fit in a page, and one more wouldn't.
pub spec fn Layout.fills_a_page(self, count: Int, entry_bytes: Int) -> Bool {
  0 <= @page_size - page_header_bytes - count * entry_bytes < entry_bytes
}
