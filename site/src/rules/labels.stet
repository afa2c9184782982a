// Finds each label on the sheet a place where it covers no other.
import ./plan { Frame }
import ./vector { Vector, toward }

pub type Kind = scale | goes_on | start | width | number

// `box` has room for all of it. `home` is where it would be, if nothing were in the way.
pub data Label { kind: Kind, words: Text, box: Frame, home: Vector }

// A label, with the places where its middle may go. The best comes first.
pub data Wish { kind: Kind, words: Text, size: Vector, places: List<Vector> }

pub spec fn are_apart(labels: [Label]) -> Bool {
  every later in 0..labels.size {
    every earlier in 0..later { not do_overlap(labels[earlier].box, labels[later].box) }
  }
}

spec fn do_overlap(first: Frame, second: Frame) -> Bool {
  first.corner.x < second.corner.x + second.size.x
    and second.corner.x < first.corner.x + first.size.x
    and first.corner.y < second.corner.y + second.size.y
    and second.corner.y < first.corner.y + first.size.y
}

// The earlier wishes get the first choice. `marks` are the parts of the drawing to keep off.
pub fn arrange(wishes: [Wish], paper: Frame, marks: [Frame]) -> List<Label> {
  // None is left out or shrunk to make room.
  claim result.size == wishes.size
  claim every i, label in result {
    label.kind == wishes[i].kind
      and label.words == wishes[i].words
      and identical(label.box.size, wishes[i].size)
  }

  claim every label in result { paper.holds(label.box) }
  claim are_apart(result)

  var placed = List<Label>()
  for wish in wishes { placed.push(place(wish, placed, paper, marks)) }
  placed
}

// If all of its places are taken, it goes in the nearest gap to the first.
fn place(wish: Wish, placed: [Label], paper: Frame, marks: [Frame]) -> Label {
  for home in wish.places {
    box = Frame.around(home, wish.size)
    if is_free(box, placed, paper, marks) {
      return Label { kind: wish.kind, words: wish.words, box, home }
    }
  }

  (home, step) = (wish.places[0], wish.size.y / 4.0)
  for ring in 1..=(paper.size.length() / step).to_int_clamped() {
    for turn in 0..8 * ring {
      offset = toward(45.0 * F64(turn) / F64(ring)) * step * F64(ring)
      box = Frame.around(home + offset, wish.size)
      if is_free(box, placed, paper, marks) {
        return Label { kind: wish.kind, words: wish.words, box, home }
      }
    }
  }

  panic("the sheet is full")
}

fn is_free(box: Frame, placed: [Label], paper: Frame, marks: [Frame]) -> Bool {
  paper.holds(box)
    and marks.all(mark => box.is_clear_of(mark))
    and placed.all(other => box.is_clear_of(other.box))
}
