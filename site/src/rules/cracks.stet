// How much of a blank's length the cracks leave sound.
import ../proofs/crack_paths { stays_clear }
import ./blank { Blank, End, Stretch, Strip }
import ./trunk { Split, Trunk }

// A crack's path is rounded to whole millimeters, and this more than covers that.
const crack_margin = 2

// Whether a stretch is in the log, and each crack stops short of it or stays out of the blank.
pub spec fn is_sound(log: Trunk, sawn: Blank, part: Stretch) -> Bool {
  0 <= part.from
    and part.to <= log.length
    and stop_within(log, :butt, sawn, part.from)
    and stop_within(log, :top, sawn, log.length - part.to)
}

spec fn stop_within(log: Trunk, end: End, sawn: Blank, depth: Int) -> Bool {
  every crack in (if end == :butt { log.butt.cracks } else { log.top.cracks }) {
    min(crack.depth, log.length) <= depth
      or every split in crack.splits() { stays_clear(log, end, split, sawn) }
  }
}

// What's left of a blank once each end has been cut back past the cracks that enter it.
pub fn sound_stretch(log: Trunk, sawn: Blank) -> Stretch {
  claim is_sound(log, sawn, result)

  Stretch {
    from: log.distance_in_from(:butt, cracked_depth(log, :butt, sawn)),
    to: log.distance_in_from(:top, cracked_depth(log, :top, sawn)),
  }
}

fn cracked_depth(log: Trunk, end: End, sawn: Blank) -> Int {
  claim result >= 0
  claim every crack in log.end(end).cracks {
    crack.depth <= result or every split in crack.splits() { stays_clear(log, end, split, sawn) }
  }

  var deepest = 0
  for crack in log.end(end).cracks {
    if crack.depth > deepest and crack.splits().any(split => is_entered(log, end, sawn, split)) {
      deepest = crack.depth
    }
  }

  deepest
}

// This looks only at the part of the blank between the crack's mouth and its tip.
fn is_entered(log: Trunk, end: End, sawn: Blank, split: Split) -> Bool {
  claim result or stays_clear(log, end, split, sawn)

  (mouth, tip) = (log.distance_in_from(end, 0), log.distance_in_from(end, split.depth))
  part = Blank {
    ..sawn,
    butt: sawn.butt.toward(sawn.top, mouth, log.length),
    top: sawn.butt.toward(sawn.top, tip, log.length),
  }

  path = Strip { butt: log.split_at(end, split, mouth), top: log.split_at(end, split, tip) }
  zone = part.grown_by(crack_margin)
  spec center = log.center_at(tip)

  // At the tip, the center and the blank are each rounded by at most half a millimeter.
  prove crack_paths.stands_for(log, end, split, sawn, zone, path, center)

  if not zone.misses(path) { return true }
  proof crack_paths.a_missed_path_is_enough(log, end, split, sawn, zone, path, center)
  false
}
