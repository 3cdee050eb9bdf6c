// Signals of real kinds of remote, for tests. Each frame ends with its gap.
import random
import ./pulses { Capture, Micros, Tolerance }

fn bits(value: Int, count: Int, zero: [Micros], one: [Micros]) -> List<Micros> {
  var pulses = List<Micros>()
  for bit in 0..count {
    pulses.extend(if (value >> bit) % 2 == 0 { zero } else { one })
  }

  pulses
}

// NEC sends its 68 pulses once, and then a short frame that means "still held".
pub fn nec_frame(command: u8) -> List<Micros> {
  var frame: List<Micros> = [9000, 4500]
  for byte in [4, 251, Int(command), 255 - Int(command)] {
    frame.append(bits(byte, 8, [560, 560], [560, 1690]))
  }

  frame.extend([560, 40_000])
  frame
}

pub const nec_repeat: List<Micros> = [9000, 2250, 560, 96_000]

// Sony sends the same 26 pulses over and over.
pub fn sony_frame(command: u8) -> List<Micros> {
  var frame: List<Micros> = [2400]
  frame.append(bits(Int(command), 12, [600, 600], [600, 1200]))
  frame.push(25_000)
  frame
}

// JVC repeats these 34 pulses, and only the first frame has a header before them.
pub fn jvc_frame(command: u8) -> List<Micros> {
  var frame = bits(3 + 256 * Int(command), 16, [526, 526], [526, 1580])
  frame.extend([526, 22_000])
  frame
}

// Dish Network opens with one flash and a gap, and then repeats the 34 pulses of the command.
pub fn dish(command: u8, rounds: Int) -> List<Micros> {
  mark: List<Micros> = [400, 6100]
  press(mark, bits(Int(command), 16, [400, 2800], [400, 1700]) + mark, rounds)
}

// Some Pioneer buttons open with a frame that they all share, and then repeat one of their own.
pub fn pioneer(command: u8, rounds: Int) -> List<Micros> {
  press(nec_frame(155), nec_frame(command), rounds)
}

// Bang & Olufsen's bits are offs of 3, 6 or 9 ms, by how each differs from the one before. A
// message ends with an off of 12 ms and a flash.
pub fn olufsen(command: u8) -> List<Micros> {
  var pulses: List<Micros> = [200, 2925, 200, 2925, 200, 15_425, 200, 2925], before = 0
  for at in reverse 0..16 {
    bit = (Int(command) >> at) % 2
    pulses.extend([200, 6050 + 3125 * (bit - before)])
    before = bit
  }

  pulses + [200, 12_300, 200]
}

// Two lines of captures in RC-MM's timings. At 20%, its offs of 444 and 611 us can share a length.
pub const rc_mm_buttons = "a: 167 444 167 611 167 778 167\nb: 167 611 167 444 167 778 167\n"

// A frame of a made-up remote, which its header tells apart from other frames.
pub fn random_frame(header: Micros, edit rng: random.Rng) -> List<Micros> {
  var frame: List<Micros> = [header, 500]
  for _ in 0..2 * rng.below(5) {
    frame.push(if rng.below(2) == 0 { 500 } else { 1500 })
  }

  frame + [500, 30_000]
}

// A frame of three flashes, of which only the last is always the same.
pub fn frame_with(first: Micros, second: Micros) -> List<Micros> {
  [first, 600, second, 600, 600, 30_000]
}

// With so few lengths, captures often agree or repeat by chance.
pub table Sample | micros: Micros {
  short          | 500
  middle         | 700
  long           | 1000
  gap            | 20_000
  long_gap       | 28_000
}

// Each pair is an on and an off, and a last flash follows them.
pub fn sampled(pairs: [(Sample, Sample)]) -> List<Micros> {
  var pulses = List<Micros>()
  for (on, off) in pairs { pulses.extend([on.micros, off.micros]) }
  pulses + [500]
}

// What a receiver hears, which stops at the last on.
pub fn press(opening: [Micros], repeat: [Micros], rounds: Int) -> List<Micros> {
  var pulses = copy opening
  for _ in 0..rounds { pulses.extend(repeat) }
  _ = pulses.pop()
  pulses
}

pub fn nec(command: u8, rounds: Int) -> List<Micros> {
  press(nec_frame(command), nec_repeat, rounds)
}

// An NEC button with gaps that are a little longer than those above.
pub fn volume_frame() -> List<Micros> { nec_frame(2)[..67] + [40_020] }

pub fn volume_hold(rounds: Int) -> List<Micros> {
  press(volume_frame(), [9000, 2250, 560, 96_190], rounds)
}

pub fn sony(command: u8, rounds: Int) -> List<Micros> { press([], sony_frame(command), rounds) }

// Moves each pulse by up to a tenth.
pub fn noisy(pulses: [Micros], seed: u64) -> List<Micros> {
  var rng = random.new(seed)
  pulses.map(pulse => pulse - pulse / 10 + rng.below(2 * (pulse / 10) + 1))
}

// From a remote whose pulses all last this percentage of what they should.
pub fn at_speed(pulses: [Micros], percent: Int) -> List<Micros> {
  pulses.map(pulse => pulse * percent / 100)
}

pub fn numbered(presses: [List<Micros>]) -> List<Capture> {
  List.filled_by(presses.size, at => Capture { line: at + 1, pulses: presses[at] })
}

pub fn captures_text(name: Str, presses: [List<Micros>]) -> Text {
  presses.map(pulses => "{name}:" + pulses.map(pulse => " {pulse}").join("") + "\n").join("")
}

// Whether one length is near enough to all of these.
pub fn share_a_length(pulses: [Micros], tolerance: Tolerance) -> Bool {
  (some(shortest), some(longest)) = (pulses.min(), pulses.max()) else return true
  (longest * (100 - tolerance)).ceil_div(100) <= shortest * (100 + tolerance) / 100
}
