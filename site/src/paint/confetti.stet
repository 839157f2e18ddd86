import browser
import random
import ../point { at }
import ../senses { Cord, cord_count }
import ./brush { Pen, faded, placed }

const lifetime = 2.6

// Paints a burst as it is this many seconds after it began.
pub fn paint_confetti(pen: Pen, seconds: F64) {
  if seconds >= lifetime { return }
  var rng = random.new(3)
  spread = 1.0 - (-4.0 * seconds).exp()
  faded(pen, 2.0 * (lifetime - seconds), () => {
    for i in 0..90 {
      throw = at(0.0, -80.0 - 220.0 * rng.float()).turned(240.0 * rng.float() - 120.0)
      place = at(20.0, -300.0) + throw * spread + at(0.0, 42.0 * seconds * seconds)
      placed(pen, place, 500.0 * (rng.float() - 0.5) * (1.0 + seconds), 1.0, () => {
        pen.fill_style = Cord.all[i % cord_count].color
        pen.fill_rect(-5, -2.5, 10, 5)
      })
    }
  })
}
