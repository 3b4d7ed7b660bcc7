// A ball rolls along a track, simulated 20 times a second and drawn whenever a frame comes. Each
// line of output is a frame. The ball moves smoothly even in slow motion, where most frames have no
// step, because it's drawn between its last two positions.
import pacer { Frame, Pacer, Ratio, Settings }

const track_length = 40

type Ball { previous: F64 = 0.0, position: F64 = 0.0 }

fn Ball.step(edit self) {
  @previous = @position
  @position += 1.75
}

fn draw(ball: Ball, frame: Frame) {
  x = ball.previous + (ball.position - ball.previous) * frame.fraction.to_float()
  column = x.to_int_clamped(0, track_length)
  track = "{" ".repeat(column)}o".pad_end(track_length + 1)
  Console.print("|{track}| steps {frame.steps}, dropped {frame.dropped}, then {frame.fraction}")
}

fn milliseconds() -> Int { Clock.monotonic_micros() / 1000 }

// Runs one frame after each wait.
fn play(edit pace: Pacer, edit ball: Ball, title: Str, waits: [Duration]) {
  Console.print(title)
  for wait in waits {
    _ = Timer.sleep(wait)
    frame = pace.advance(milliseconds())
    for _ in 0..frame.steps { ball.step() }
    draw(ball, frame)
  }
}

fn main() {
  settings = Settings { step: Ratio(1000, 20), max_steps: 4, max_backlog: 2 }
  var pace = Pacer(milliseconds(), settings), ball = Ball {}
  play(edit pace, edit ball, "Normal speed", [70ms, 40ms, 95ms, 55ms])

  pace.set_speed(milliseconds(), Ratio(1, 3))
  play(edit pace, edit ball, "Slow motion", [85ms; 5])

  pace.pause(milliseconds())
  play(edit pace, edit ball, "Paused", [200ms; 2])

  pace.set_speed(milliseconds(), Ratio(1))
  pace.resume(milliseconds())
  play(edit pace, edit ball, "Normal speed, after a stall", [600ms, 50ms, 50ms, 50ms])
}
