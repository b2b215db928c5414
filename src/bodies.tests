type Coordinate = Int where 0 <= it < 30

// Nudging a link's first coordinate changes the force on its second.
fn bodies_of(size: Size, links: [(Int, Int)]) -> List<Body> {
  found = separate_bodies(List.filled_by(size, at => Int(at)), nudged => {
    var shifts = List.filled(size, 0.0), forces = List.filled(size, 0.0)
    for at in nudged { shifts[at] = 1.0 }
    for (from, to) in links { forces[to] += shifts[from] }
    forces
  })

  found.map(body => body.sorted()).sorted()
}

test "the bodies are just the sets of coordinates that links connect" (
  pairs: List<(Coordinate, Coordinate)>,
) {
  var links = List<(Int, Int)>(), labels = List.filled_by(30, at => Int(at))
  for (a, b) in pairs {
    links.extend([(a, b), (b, a)])
    labels = labels.map(label => if label == labels[a] { labels[b] } else { label })
  }

  expected = List.filled_by(30, at => Int(at)).group_by(at => labels[at]).values()
  expect bodies_of(30, links) == expected
}

// Rounding can hide a link from one of its ends.
test "each coordinate is in just one body, even if links are felt only one way" (
  links: List<(Coordinate, Coordinate)>,
) {
  bodies = bodies_of(30, links.map(((from, to)) => (Int(from), Int(to))))
  expect bodies.flat_map(body => body).sorted() == List.filled_by(30, at => Int(at))
}

test "a large system takes few evaluations, whether it's one chain or many small bodies" {
  (size, (gap, count)) = (6561, each((1, 1), (2187, 2187), (6561, 6561)))
  var evaluations = 0
  bodies = separate_bodies(List.filled_by(size, at => Int(at)), nudged => {
    evaluations += 1
    var forces = List.filled(size, 0.0)
    for at in nudged {
      forces[(at + gap) % size] += 1.0
      forces[(at + size - gap) % size] += 1.0
    }

    forces
  })

  expect bodies.size == count and evaluations < 500
}
