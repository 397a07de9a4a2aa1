// The window widths that the page tests try, from layouts.json. A layout has least room at the
// width where it begins, and the other widths lie in between, such as a phone's 375 pixels.
import json { Json }

data Layout { from_rem: F64 }
Layout is Json

data Layouts {
  upright: List<Layout>,
  sideways: List<Layout>,
  also_tried_upright_rem: List<F64>,
  also_tried_sideways_rem: List<F64>,
}

Layouts is Json

const listing: [u8] = embed "layouts.json"

pub fn upright_widths() -> List<Int> {
  listed = read_listing()
  in_pixels(listed.upright, listed.also_tried_upright_rem)
}

pub fn sideways_widths() -> List<Int> {
  listed = read_listing()
  in_pixels(listed.sideways, listed.also_tried_sideways_rem)
}

fn read_listing() -> Layouts {
  json.decode<Layouts>(listing) catch _ { panic("it's well formed") }
}

// A page test's font is 16 pixels, and the page promises nothing in a window under 320.
fn in_pixels(layouts: [Layout], others: List<F64>) -> List<Int> {
  (layouts.map(layout => layout.from_rem) + others)
    .map(rem => (rem * 16.0).to_int() else panic("it's a width"))
    .filter(width => width >= 320)
}

expect upright_widths().starts_with([320, 360, 400]) and upright_widths().has(375)
expect sideways_widths().starts_with([560, 672])
