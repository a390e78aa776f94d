// Builds text that's mostly numbers, writing them eight bytes at a time.
import decimal

pub type Places = Int where 0 <= it <= 3

// Enough for any Int with its decimal point, and the gap before it.
pub const max_width = 24

// Writing a number may spill over this many bytes from its start.
const spill_bytes = 2 * max_width

const spaces: u64 = 0x2020_2020_2020_2020
const zeros: u64 = 0x3030_3030_3030_3030

// The digits of each number below 10,000, with the first in the lowest byte.
const four_digits: List<u32> =
  List.filled_by(10_000, n => n.zero_pad(4).bytes.load_le32(0) & 0x0f0f_0f0f)

inline fn unit(places: Places) -> u64 { [u64(1), 10, 100, 1000][places] }

// Returns a number's digits from the lowest byte on, and how many there are.
inline fn digits_of(number: u64) -> (u64, Int) {
  require number < 100_000_000

  if number < 10_000 {
    four = u64(four_digits[Int(number)])
    unused = (four | (1 << 24)).trailing_zeros() / 8
    return ((four >> (8 * unused)) | zeros, 4 - unused)
  }

  eight = u64(four_digits[Int(number / 10_000)]) | (u64(four_digits[Int(number % 10_000)]) << 32)
  unused = (eight | (1 << 56)).trailing_zeros() / 8
  ((eight >> (8 * unused)) | zeros, 8 - unused)
}

// Returns how many characters `add_number` needs for a number.
pub inline fn width_of(units: Int, places: Places) -> Size {
  whole = u64(units) / unit(places)
  whole_width = if whole < 100_000_000 { digits_of(whole).1 } else { whole.ilog10() + 1 }
  whole_width + if places > 0 { places + 1 } else { 0 }
}

// The text is the first `size` of the bytes.
pub type Page { bytes: List<u8>, size: Size = 0 }

pub fn Page.new(expected_bytes: Size) -> Page { Page { bytes: List.filled(expected_bytes, 0) } }

inline fn Page.make_room(edit self, more: Size) {
  if @size + more > @bytes.size { @grow(more) }
}

fn Page.grow(edit self, more: Size) { @bytes.grow_by(max(more, @bytes.size / 2), 0) }

pub inline fn Page.add(edit self, text: Str) {
  @make_room(text.size)
  @bytes[@size..@size + text.size].copy_from(text)
  @size += text.size
}

// Adds ASCII text, with spaces before it to make up `width`.
pub inline fn Page.add_padded(edit self, text: Str, width: Size) {
  require text.size <= width <= max_width

  @make_room(max_width)
  for at in 0..max_width by 8 { @bytes.store_le64(@size + at, spaces) }
  @size += width - text.size
  @add(text)
}

fn Page.add_huge(edit self, units: Int, places: Places, width: Size) {
  @add(decimal.text(units, places).pad_start(width))
}

// Adds a number that's in units of its last place, with spaces before it if it's short of `width`.
pub inline fn Page.add_number(edit self, units: Int, places: Places, width: Size = 0) {
  require units >= 0, width <= max_width

  whole = u64(units) / unit(places)
  if whole >= 100_000_000 { return @add_huge(units, places, width) }

  (digits, count) = digits_of(whole)
  size = count + if places > 0 { places + 1 } else { 0 }
  start = max(width - size, 0)
  @make_room(spill_bytes)
  edit room = @bytes[@size..@size + spill_bytes]
  if width > 0 {
    for at in 0..max_width by 8 { room.store_le64(at, spaces) }
  }

  room.store_le64(start, digits)
  if places > 0 {
    fraction = u64(four_digits[Int(u64(units) % unit(places))]) >> (8 * (4 - places))
    room.store_le64(start + count, ((fraction | zeros) <<% 8) | '.')
  }

  @size += start + size
}

pub fn Page.finish(take self) -> List<u8> {
  var bytes = take @bytes
  bytes.truncate(@size)
  bytes
}
