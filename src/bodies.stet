// A system is just a list of coordinates. This finds which of them act on each other, by nudging
// some and seeing whose forces change.
//
// Nudging them one at a time would evaluate the forces once for each coordinate. So many are nudged
// at once, by the bits of their numbers, and the nudges that a body feels spell its neighbor's
// number.

// Coordinates that act on each other, directly or through others.
internal type Body = List<Int>

// `forces_with` gives all the forces when some coordinates are nudged.
//
// Each coordinate starts as a part of its own. Parts that act on each other are joined, and one
// that feels no other is a whole body.
internal fn separate_bodies(coordinates: [Int], forces_with: fn([Int]) -> List<F64>) -> List<Body> {
  claim terminates

  var whole = List<Body>(), parts = coordinates.map(at => List.filled(1, at))
  while not parts.is_empty() {
    decreases parts.size

    signals = listen(parts, 1, forces_with)
    var linked = List<Body>()
    for number, part in take parts {
      if signals[number].is_only_from(number) { whole.push(part) } else { linked.push(part) }
    }

    if linked.is_empty() { break }
    join_in_bulk(edit linked, forces_with)

    // That may have joined none, so now just the first part is nudged. Either another is joined to
    // it or it's whole, so every round leaves fewer parts.
    if join(edit linked, linked.size, forces_with) == 0 { whole.push(linked.remove(0)) }
    parts = linked
  }

  whole
}

// Joins parts by nudging many at once, ever further apart, until just one would be nudged.
fn join_in_bulk(edit parts: List<Body>, forces_with: fn([Int]) -> List<F64>) {
  // In a chain, nudging every third part lets each of the others feel just one.
  var spacing = 3
  while spacing < parts.size {
    // A pass either joins some parts or widens the spacing.
    decreases parts.size - spacing

    // The more neighbors a part has, the fewer can be nudged if it's to feel just one. So a spacing
    // is only kept while it joins over a quarter of the parts, which keeps the passes few.
    quarter = parts.size / 4
    if join(edit parts, spacing, forces_with) <= quarter { spacing *= 3 }
  }
}

// Nudges one part in every `spacing`. Any other that feels just one of those is joined to it.
// Returns how many were joined.
fn join(edit parts: List<Body>, spacing: Int, forces_with: fn([Int]) -> List<F64>) -> Size {
  count = parts.size
  for at, signal in listen(parts, spacing, forces_with) {
    if at % spacing != 0 and signal.sender() is some(number) and number * spacing < parts.size {
      part = replace(edit parts[at], [])
      parts[number * spacing].append(part)
    }
  }

  parts.retain(part => not part.is_empty())
  count - parts.size
}

// What a part felt. A bit of `zeros` is set if it felt the senders whose numbers have a 0 there.
data Signal { width: Int, zeros: Int = 0, ones: Int = 0 }

fn Signal.is_only_from(self, number: Int) -> Bool { @zeros & number == 0 and @ones & ~number == 0 }

// None if it felt no sender, or several.
fn Signal.sender(self) -> Int? {
  if @zeros ^ @ones == (1 << @width) - 1 { @ones } else { none }
}

// The senders are one part in every `spacing`, and are numbered from 0.
fn listen(parts: [Body], spacing: Int, forces_with: fn([Int]) -> List<F64>) -> List<Signal> {
  (senders, calm) = (parts.size.ceil_div(spacing), forces_with([]))
  width = max((senders - 1).bit_width(), 1)
  var signals = List.filled(parts.size, Signal { width })
  for bit in 0..width {
    for digit in [0, 1] {
      var nudged = List<Int>()
      for number in 0..senders {
        if (number >> bit) & 1 == digit { nudged.extend(parts[number * spacing]) }
      }

      forces = forces_with(nudged)
      for index, part in parts {
        if part.all(at => is_same(forces[at], calm[at])) { continue }
        if digit == 0 { signals[index].zeros |= 1 << bit } else { signals[index].ones |= 1 << bit }
      }
    }
  }

  signals
}

fn is_same(a: F64, b: F64) -> Bool { a == b or (a.is_nan() and b.is_nan()) }
