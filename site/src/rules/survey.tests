import ./badger
import ./passage { Passage, elbow, via }
import ./vector { xy }

// Crawl leads east into Pinch, which narrows to 24 cm. Next Door lies behind 10 cm of rock.
fn small_cave() -> Cave {
  Cave([
    Passage { name: "Crawl", waypoints: [via(-220, 0, 40), via(220, 0, 40)] },
    Passage { name: "Pinch", waypoints: [via(220, 0, 40), via(396, 0, 24)] },
    Passage { name: "Next Door", waypoints: [via(-220, 50, 40), via(220, 50, 40)] },
    Passage { name: "Chimney", waypoints: [via(150, -30, 40), via(150, -200, 40)] },
  ])
}

fn seen_from(lamps: [Lamp]) -> List<Entry> {
  cave = small_cave()
  var survey = Survey()
  for lamp in lamps { survey.record(cave, lamp) }
  survey.entries(cave)
}

fn lamp_at(x: F64, aim: F64) -> Lamp { Lamp { position: xy(x, 0), aim } }

expect seen_from([]).is_empty()

test "the lamp reaches far ahead and a little behind, but not through rock or round a corner" {
  entries = seen_from([lamp_at(0, 0)])
  expect entries.map(entry => entry.name) == ["Crawl", "Pinch", "Chimney"]

  // The stretches are 22 cm long or just under. Crawl has ten ahead and four in the glow, Pinch has
  // the two that 30 cm of light goes into, and Chimney has only its mouth.
  expect entries.map(entry => meters(entry.stretches).to_fixed(2)) == ["3.08", "0.44", "0.21"]
}

test "what was seen stays on the survey, and is counted once" {
  entries = seen_from([lamp_at(0, 0), lamp_at(0, 180), lamp_at(150, -90)])
  expect entries.map(entry => entry.name) == ["Crawl", "Pinch", "Chimney"]
  expect meters(entries[0].stretches).to_fixed(2) == "4.40"
}

test "a squeeze is marked with the least width that she has seen" {
  widths = [0.0, 100.0, 200.0].map(x => seen_from([lamp_at(x, 0)])[1].squeeze.map(width))
  expect widths == [none, some(28), some(24)]
}

test "a width that rounds to 29 cm is a squeeze, and one that rounds to 30 isn't" {
  marks = [29.0, 29.4, 29.6, 30.0].map(gap => {
    cave = Cave([Passage { name: "Slot", waypoints: [via(0, 0, 40), via(20, 0, gap)] }])
    squeeze_in(cave.stretches, 0).map(width)
  })

  expect marks == [some(29), some(29), none, none]
}

fn all_lit(cave: Cave) -> Survey {
  Survey { lit: Set.of(List.filled_by(cave.stretches.size, i => i)) }
}

test "with all of cave 1 lit, the sheet has its twenty passages and six squeezes" {
  cave = badger.cave()
  entries = all_lit(cave).entries(cave)
  expect entries.size == 20 and entries.flat_map(entry => entry.stretches) == cave.stretches
  expect entries.filter_map(entry => entry.squeeze.map(it => "{entry.name} {width(it)}")) == [
    "The Letterbox 26", "Fossil Alley 25", "Pickle Chimney 27", "The Jewel Box 24",
    "The Branch Line 25", "The Mangle 24",
  ]
}

test "the Belfry's length counts from the wall of Pancake Parlor" {
  entries = all_lit(badger.cave()).entries(badger.cave())
  expect entries[3].name == "Pancake Parlor" and meters(entries[3].stretches).to_fixed(1) == "1.9"
  expect entries[4].name == "The Belfry" and meters(entries[4].stretches).to_fixed(1) == "2.9"
}
