// The comic-book noises that mark what happens in each step.
import ../rules/bag { Color }
import ../rules/walker { Walker }
import ../sound { Tone }
import ./film { Film }

pub table Noise | word: Str {
  crash         | "CRASH!"
  squish        | "SQUISH!"
  slip          | "slip"
  pass          | "hup!"
  clunk         | "clunk"
}

pub table tone(noise: Noise) -> Tone {
  :crash  => Tone { from_hertz: 150.0, to_hertz: 25.0, seconds: 0.6, is_buzzy: true }
  :squish => Tone { from_hertz: 520.0, to_hertz: 60.0, seconds: 0.3, is_buzzy: true }
  :slip   => Tone { from_hertz: 1100.0, to_hertz: 400.0, seconds: 0.35 }
  :pass   => Tone { from_hertz: 300.0, to_hertz: 620.0, seconds: 0.2 }
  :clunk  => Tone { from_hertz: 700.0, to_hertz: 560.0, seconds: 0.07 }
}

pub fn made_in(film: Film, step: Int) -> List<(Color, Noise)> {
  (before, after) = (film.frame(step), film.frame(step + 1))
  var heard = List<(Color, Noise)>()
  for index, bag in before.bags {
    if loudest(before, after, index) is some(noise) { heard.push((bag.color, noise)) }
  }

  heard
}

fn loudest(before: Walker, after: Walker, index: Int) -> Noise? {
  (was, now) = (before.bags[index], after.bags[index])
  from = try before.body.spot_of(was.color)
  to = after.body.spot_of(was.color) else return :crash
  if now.contents.count(packed => packed.is_crushed())
      > was.contents.count(packed => packed.is_crushed()) {
    return :squish
  }

  if from != to {
    return if from.side == to.side { :slip } else { :pass }
  }

  if was.pile() != now.pile() { :clunk } else { none }
}
