// A small painter for the sample wardrobe, so that the demo needs no picture files.

import paperdoll { Image, Pixel }

pub type Shape =
  | oval(x: F64, y: F64, x_radius: F64, y_radius: F64)
  | limb(x: F64, y: F64, radius: F64, end_x: F64, end_y: F64, end_radius: F64)
  // A skirt or a veil, which is centred on x and has a scalloped hem.
  | flare(x: F64, top: F64, top_radius: F64, hem: F64, hem_radius: F64)

pub type Fabric = smooth | blurred | pleated | dotted | striped | lace

// The colour is 0xRRGGBB, and isn't premultiplied.
pub data Patch { shape: Shape, colour: u32, fabric: Fabric = :smooth, opacity: F64 = 1.0 }

// How far a blurred patch spreads past its shape's edge.
const blur = 18.0

// Paints patches, from back to front, on a transparent square.
pub fn paint(side: Size, patches: [Patch]) -> Image {
  var image = Image.new(side, side)
  for patch in patches {
    (left, top, right, bottom) = patch.shape.bounds()
    for y in (top - blur).to_int_clamped(0, side)..(bottom + blur + 1.0).to_int_clamped(0, side) {
      for x in (left - blur).to_int_clamped(0, side)..(right + blur + 1.0).to_int_clamped(0, side) {
        edit pixel = image.pixels[y * side + x]
        pixel = patch.pixel_at(F64(x), F64(y)).over(pixel)
      }
    }
  }

  image
}

fn Patch.pixel_at(self, x: F64, y: F64) -> Pixel {
  depth = @shape.depth(x, y)
  coverage = if @fabric == :blurred { smooth_step(0.5 + depth / (2.0 * blur)) } else { ramp(depth) }
  if coverage == 0.0 { return Pixel.transparent() }

  // A tint below 0 darkens the colour, and one above 0 whitens it.
  (tint, density) = match @fabric {
    :smooth => (-0.12 * (1.0 - smooth_step(depth / 7.0)), 1.0)
    :blurred => (0.0, 1.0)
    :pleated => (0.11 * (@shape.across(x, y) * 22.0).cos() - 0.04, 1.0)
    :dotted => (0.85 * ramp(5.0 - distance_to_dot(x, y, 30.0)), 1.0)
    :striped => (0.6 * ramp(3.0 * (y * 0.25).sin()), 1.0)
    :lace =>
      (0.0, if depth < 6.0 { 1.0 } else { 0.4 + 0.5 * ramp(2.2 - distance_to_dot(x, y, 14.0)) })
  }

  Pixel.from_straight(
    tinted(u8.wrap(@colour >> 16), tint),
    tinted(u8.wrap(@colour >> 8), tint),
    tinted(u8.wrap(@colour), tint),
    to_byte(255.0 * coverage * density * @opacity),
  )
}

// Flips a shape from left to right, within an image of the given width.
pub fn Shape.mirrored(self, width: F64) -> Shape {
  match self {
    :oval(x, y, x_radius, y_radius) => :oval(width - x, y, x_radius, y_radius)
    :limb(x, y, radius, end_x, end_y, end_radius) =>
      :limb(width - x, y, radius, width - end_x, end_y, end_radius)
    :flare(x, top, top_radius, hem, hem_radius) =>
      :flare(width - x, top, top_radius, hem, hem_radius)
  }
}

// Roughly how far a point is inside the shape. It's negative outside.
fn Shape.depth(self, x: F64, y: F64) -> F64 {
  match self {
    :oval(centre_x, centre_y, x_radius, y_radius) => {
      (u, v) = ((x - centre_x) / x_radius, (y - centre_y) / y_radius)
      (reach, slope) = (length(u, v), length(u / x_radius, v / y_radius))
      if slope == 0.0 { min(x_radius, y_radius) } else { (1.0 - reach) * reach / slope }
    }
    :limb(start_x, start_y, radius, end_x, end_y, end_radius) => {
      (run, rise) = (end_x - start_x, end_y - start_y)
      dot = (x - start_x) * run + (y - start_y) * rise
      along = (dot / (run * run + rise * rise)).clamp(0.0, 1.0)
      mix(radius, end_radius, along) - length(x - start_x - along * run, y - start_y - along * rise)
    }
    :flare(_, top, _, hem, _) => {
      across = @across(x, y)
      hem_here = hem - 26.0 * across * across - 9.0 * (1.0 - (across * 11.0).cos().abs())
      min((1.0 - across.abs()) * @radius_at(y), min(y - top, hem_here - y))
    }
  }
}

// Where a point is between the shape's left side, at -1, and its right, at 1.
fn Shape.across(self, x: F64, y: F64) -> F64 {
  (left, _, right, _) = @bounds()
  (x - (left + right) / 2.0) / @radius_at(y)
}

fn Shape.radius_at(self, y: F64) -> F64 {
  (left, top, right, bottom) = @bounds()
  :flare(_, _, top_radius, _, hem_radius) = self else return (right - left) / 2.0
  mix(top_radius, hem_radius, ((y - top) / (bottom - top)).clamp(0.0, 1.0).pow(0.7))
}

// The shape's left, top, right and bottom.
fn Shape.bounds(self) -> (F64, F64, F64, F64) {
  match self {
    :oval(x, y, x_radius, y_radius) => (x - x_radius, y - y_radius, x + x_radius, y + y_radius)
    :limb(x, y, radius, end_x, end_y, end_radius) => {
      reach = max(radius, end_radius)
      (min(x, end_x) - reach, min(y, end_y) - reach, max(x, end_x) + reach, max(y, end_y) + reach)
    }
    :flare(x, top, top_radius, hem, hem_radius) => {
      reach = max(top_radius, hem_radius)
      (x - reach, top, x + reach, hem)
    }
  }
}

// The dots are on a diagonal grid.
fn distance_to_dot(x: F64, y: F64, spacing: F64) -> F64 {
  (u, v) = ((x + y) / (1.4 * spacing), (x - y) / (1.4 * spacing))
  spacing * length(u - u.round(), v - v.round())
}

fn tinted(channel: u8, tint: F64) -> u8 {
  to_byte(mix(F64(channel), if tint > 0.0 { 255.0 } else { 0.0 }, tint.abs()))
}

// Turns a depth into an edge that's one pixel wide.
fn ramp(depth: F64) -> F64 { (depth + 0.5).clamp(0.0, 1.0) }

fn smooth_step(x: F64) -> F64 {
  t = x.clamp(0.0, 1.0)
  t * t * (3.0 - 2.0 * t)
}

fn mix(start: F64, end: F64, share: F64) -> F64 { start + (end - start) * share }
fn length(x: F64, y: F64) -> F64 { (x * x + y * y).sqrt() }
fn to_byte(level: F64) -> u8 { u8(level.round().to_int_clamped(0, 255)) }
