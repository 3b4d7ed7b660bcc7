import pacer { Pacer, Ratio, Recording, Settings }

// Where a ball was at the start, and after each of 6 steps.
const columns = [0.0, 12.0, 20.0, 24.0, 20.0, 12.0, 0.0]

fn milliseconds() -> Int { Clock.monotonic_micros() / 1000 }

// Draws at the position plus the fraction.
fn draw(position: Int, fraction: Ratio) {
  var x = columns[position]

  // At the end there's no next column, and the fraction is 0.
  if fraction != Ratio(0) { x += (columns[position + 1] - x) * fraction.to_float() }

  track = "{" ".repeat(x.to_int_clamped(0, 24))}o".pad_end(25)
  Console.print("|{track}| {position} + {fraction}")
}

fn play_to_end(edit pace: Pacer) {
  while not pace.is_finished() {
    _ = Timer.sleep(75ms)
    frame = pace.advance(milliseconds())
    draw(pace.position() else panic("it has a recording"), frame.fraction)
  }
}

fn main() {
  recording = Recording { length: columns.size - 1 }
  var pace = Pacer(milliseconds(), Settings { step: Ratio(100), max_steps: 5, recording })
  play_to_end(edit pace)

  Console.print("The last two steps again, at half speed")
  _ = pace.seek(milliseconds(), 4)
  pace.set_speed(milliseconds(), Ratio(1, 2))
  play_to_end(edit pace)
}
