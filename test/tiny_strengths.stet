// Runaway feedback must be refused even if it's made of strengths that a sum of floats would round
// away. It takes about 20 million of them to get past the margin, so this needs some 3 GB.
import arrivals { Delay, Model, Trigger }

fn main() {
  // These add up to 1.000_000_000_055.
  echo = Trigger { parent: 0, child: 0, strength: 0.999_999_998_9, delay: Delay.exactly(1s) }
  var triggers = List.filled(1 + 21_000_000, Trigger { ..echo, strength: 5.5e-17 })
  triggers[0] = echo

  _ = Model<Int>([], triggers) catch :runaway(_) { return }
  panic("feedback that would grow forever was accepted")
}
