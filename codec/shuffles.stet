// The 16-byte shuffle, and the tables that drive it.

// Says which byte of its input a shuffle puts in each place.
pub type Control = [u8; 16]

// In a Control, this gives a zero byte.
const zero: u8 = 0x80

// In a `simd fn`, this is one instruction.
pub inline fn shuffle(bytes: [u8; 16], control: Control) -> [u8; 16] {
  claim every k in 0..16 {
    if control[k] < 16 { result[k] == bytes[control[k]] }
  }

  var moved = [u8(0); 16]
  for k in 0..16 {
    moved[k] = if control[k] < zero { bytes[control[k] & 15] } else { 0 }
  }

  moved
}

// Returns the control that moves the bytes that `places` has bits for to the front.
pub fn gatherer(places: u16) -> Control {
  var control = [zero; 16], count = 0
  for place in 0..16 {
    if (places >> place) & 1 == 0 { continue }
    control[count] = u8(place)
    count += 1
  }

  control
}

pub fn tabulate<n>(control_of: fn(u16) -> Control) -> [Control; n] {
  var controls = [[zero; 16]; n]
  for i in 0..n { controls[i] = control_of(u16(i)) }
  controls
}
