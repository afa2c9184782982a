import ./badger
import ./hollow { Cellar }
import ./lamp { Lamp }
import ./pilot
import ./caves

// These are the paper's sizes in windows of 390 by 800, 320 by 560, 800 by 390 and 1200 by 750.
const papers = [xy(320, 320), xy(250, 224), xy(730, 224), xy(938, 300)]

fn expect_legible(surveyed: Survey, hollow: Hollow, helmet: Vector, pixels: Vector) {
  sheet = of(surveyed, hollow, helmet, pixels)
  entries = surveyed.entries(hollow.cave)
  expect (sheet.unit * pixels.x / sheet.opening.size.x).is_near(14, 0.001)
  expect 1 <= sheet.zoom() < 8 and sheet.opening.holds(Frame.around(helmet, xy(1, 1) * sheet.unit))

  expect words_of(sheet, :number) == List.filled_by(entries.size, i => "{i + 1}")
  expect words_of(sheet, :width)
    == entries.filter_map(entry => entry.squeeze.map(it => "{survey.width(it)} cm"))
  expect words_of(sheet, :goes_on).size
    == plan.question_marks(surveyed, hollow.cave, hollow.houses, 0).size
  expect words_of(sheet, :start) == ["Start"] and words_of(sheet, :scale) == ["1 m"]
  for label in sheet.labels {
    // None is crowded so far out that it's hard to tell what it's about.
    expect label.box.nearest_to(label.home).distance_to(label.home) < 2 * sheet.unit
    if label.kind == :scale { expect sheet.opening.holds(label.box) }
    if label.kind == :start {
      expect label.box.nearest_to(hollow.start.helmet).distance_to(hollow.start.helmet)
        < 40 + sheet.unit
    }

    if label.kind == :number {
      entry = entries[(label.words.to_int() else panic("it isn't a number")) - 1]
      expect entry.stretches.any(it => it.middle() == label.home)
    }
  }
}

fn words_of(sheet: Layout, kind: labels.Kind) -> List<Text> {
  sheet.labels.filter(label => label.kind == kind).map(label => label.words)
}

test "all the way to each cellar, on each size of paper, every label has a place near its home" {
  set_time_limit(240s)
  (hollow, line) =
    (badger.lay_out(), pilot.line_along(badger.lay_out(), pilot.way_to(each(Cellar.all))))
  var surveyed = Survey()
  for i in 19..line.size {
    surveyed.record(hollow.cave, Lamp { position: line[i], aim: F64(i) * 47 })
    if i % 3 == 1 {
      expect_legible(surveyed, hollow, line[i], papers[i / 3 % papers.size])
    }
  }
}

// Lights all of a cave, and tries the sheet with her in one stretch of every `stride`.
fn expect_legible_all_lit(hollow: Hollow, stride: Int) {
  cave = hollow.cave
  var surveyed = Survey()
  for stretch in cave.stretches {
    surveyed.record(cave, Lamp { position: stretch.middle(), aim: 0 })
  }

  expect surveyed.lit.size == cave.stretches.size
  for i in 0..cave.stretches.size by stride {
    expect_legible(surveyed, hollow, cave.stretches[i].middle(), papers[i % papers.size])
  }
}

test "with all of the cave lit, every label has a place near its home, wherever she is" {
  set_time_limit(240s)
  expect_legible_all_lit(badger.lay_out(), 13)
}

test "labels that all want one place are set round it, and keep off a mark" {
  wish = Wish { kind: :goes_on, words: "?", size: xy(10, 10), places: [xy(5, 5)] }
  mark = Frame { corner: xy(10, 0), size: xy(10, 10) }
  placed = labels.arrange([wish, wish, wish], Frame { corner: xy(0, 0), size: xy(99, 99) }, [mark])
  expect placed[0].box.corner == xy(0, 0)
  expect placed[1..].all(label => label.box.corner.y >= 10 and label.box.corner.length() < 21)
}

test "in each of caves 2 to 50, labels are near their homes on each way up, and with it all lit" {
  set_time_limit(20m)
  expect_legible_throughout(caves.numbered(each(2..=50)))
}

fn expect_legible_throughout(hollow: Hollow) {
  cave = hollow.cave
  for cellar in Cellar.all {
    line = pilot.line_along(hollow, pilot.way_up(hollow, cellar))
    var surveyed = Survey()
    for i in 0..line.size by 4 {
      if line[i].x < hollow.start.helmet.x and i < 40 { continue }
      surveyed.record(cave, Lamp { position: line[i], aim: F64(i) * 47 })
      if i % 20 == 0 {
        expect_legible(surveyed, hollow, line[i], papers[i / 20 % papers.size])
      }
    }

    for paper in papers { expect_legible(surveyed, hollow, line[line.size - 8], paper) }
  }

  expect_legible_all_lit(hollow, 53)
}
