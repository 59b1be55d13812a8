// Reads a decimal number of any length as a value.
import ./values { Value, whole, zero }

fn ten_to(power: Int) -> Value { whole(10).raised(whole(power)) }

// A float holds a group of digits exactly, and three groups are more than a wide one does.
const group_size = 15

// The digits may have a point among them, but no sign.
pub fn value_of(digits: Str) -> Value {
  (before, after) = digits.cut('.')
  all = before + (after else "")
  first = all.bytes.skip(0, "0")
  kept = all.bytes[first..].first_items(3 * group_size)
  var value = zero
  for group in kept.chunks(group_size) {
    number = group.to_int() else panic("it's a decimal number")
    value = if value.is_zero() {
      whole(number)
    } else {
      value.times(ten_to(group.size)).plus(whole(number))
    }
  }

  shift = before.size - first - kept.size
  if shift == 0 { return value }
  if shift > 0 { value.times(ten_to(shift)) } else { value.over(ten_to(-shift)) }
}
