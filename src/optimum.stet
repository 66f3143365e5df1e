// What an offcut is worth, as the claims mean it. None of this is built into the program.
import ./parts { Part }
import ./units { Length }

// Whether a piece of this size is that part.
pub spec fn is_made_by(part: Part, length: Int, width: Int) -> Bool {
  is_as_listed = length == part.size.length and width == part.size.width
  is_turned = length == part.size.width and width == part.size.length
  is_as_listed or (is_turned and part.grain is :any)
}

// The most that can be had from a piece, by keeping it as a part or by any cut at all.
pub spec fn worth(parts: [Part], kerf: Length, length: Int, width: Int) -> Int {
  opaque

  decreases (max(length, 0) + max(width, 0), max(length, 0) + max(width, 0) + 1)
  claim result >= 0
  claim if length <= 0 or width <= 0 { result == 0 }

  if length <= 0 or width <= 0 { return 0 }
  max(
    best_part(parts, length, width),
    max(
      best_crosscut(parts, kerf, length, width, length - 1),
      best_rip(parts, kerf, length, width, width - 1),
    ),
  )
}

spec fn best_part(parts: [Part], length: Int, width: Int) -> Int {
  claim result >= 0
  claim every part in parts {
    if is_made_by(part, length, width) { part.value <= result }
  }

  claim result == 0
    or any part in parts { is_made_by(part, length, width) and part.value == result }

  last = parts.last() else return 0
  max(
    best_part(parts[..parts.size - 1], length, width),
    if is_made_by(last, length, width) { Int(last.value) } else { 0 },
  )
}

// The best of the crosscuts at `at` or less.
spec fn best_crosscut(parts: [Part], kerf: Length, length: Int, width: Int, at: Int) -> Int {
  decreases (max(length, 0) + max(width, 0), max(at, 0))

  if not 0 < at < length { return 0 }
  here = worth(parts, kerf, at, width) + worth(parts, kerf, length - at - kerf, width)
  max(here, best_crosscut(parts, kerf, length, width, at - 1))
}

// The best of the rips at `at` or less.
spec fn best_rip(parts: [Part], kerf: Length, length: Int, width: Int, at: Int) -> Int {
  decreases (max(length, 0) + max(width, 0), max(at, 0))

  if not 0 < at < width { return 0 }
  here = worth(parts, kerf, length, at) + worth(parts, kerf, length, width - at - kerf)
  max(here, best_rip(parts, kerf, length, width, at - 1))
}

pub proof fn no_crosscut_is_better(parts: [Part], kerf: Length, length: Int, width: Int, at: Int) {
  require 0 < at < length
  claim worth(parts, kerf, at, width) + worth(parts, kerf, length - at - kerf, width)
    <= worth(parts, kerf, length, width)

  prove every last in at..length {
    worth(parts, kerf, at, width) + worth(parts, kerf, length - at - kerf, width)
      <= best_crosscut(parts, kerf, length, width, last)
  }
}

pub proof fn no_rip_is_better(parts: [Part], kerf: Length, length: Int, width: Int, at: Int) {
  require 0 < at < width
  claim worth(parts, kerf, length, at) + worth(parts, kerf, length, width - at - kerf)
    <= worth(parts, kerf, length, width)

  prove every last in at..width {
    worth(parts, kerf, length, at) + worth(parts, kerf, length, width - at - kerf)
      <= best_rip(parts, kerf, length, width, last)
  }
}

// A larger offcut is never worth less.
pub proof fn larger_is_no_worse(
  parts: [Part],
  kerf: Length,
  length: Int,
  width: Int,
  longer: Int,
  wider: Int,
) {
  require length <= longer, width <= wider
  claim worth(parts, kerf, length, width) <= worth(parts, kerf, longer, wider)
}

// Some part or some first cut gives just that much.
pub proof fn worth_is_attained(parts: [Part], kerf: Length, length: Int, width: Int) {
  claim worth(parts, kerf, length, width) == 0
    or (any part in parts {
      is_made_by(part, length, width) and part.value == worth(parts, kerf, length, width)
    })
    or (any at in 1..length {
      worth(parts, kerf, at, width) + worth(parts, kerf, length - at - kerf, width)
        == worth(parts, kerf, length, width)
    })
    or (any at in 1..width {
      worth(parts, kerf, length, at) + worth(parts, kerf, length, width - at - kerf)
        == worth(parts, kerf, length, width)
    })

  prove every last in 0..length {
    best_crosscut(parts, kerf, length, width, last) == 0 or any at in 1..length {
      worth(parts, kerf, at, width) + worth(parts, kerf, length - at - kerf, width)
        == best_crosscut(parts, kerf, length, width, last)
    }
  }
}
