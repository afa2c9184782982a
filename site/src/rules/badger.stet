// Cave 1, which is laid out by hand, and is entered by Badger Pot.
import ./body { Pose }
import ./cave { Cave }
import ./hollow { Cellar, Hollow, House, Spot }
import ./passage { Passage, Waypoint, elbow, via }
import ./vector { xy }

pub const start = Pose { helmet: xy(235, 407), heading: -14, bends: [-8.0, -4.0, 6.0, -40.0] }

pub fn lay_out() -> Hollow {
  Hollow {
    passages: passages(),
    cave: cave(),
    start,
    houses: Cellar.all.map(house),
    spots: [
      Spot { find: :bats, position: xy(1000, 250) },
      Spot { find: :ammonite, position: xy(520, 708) },
      Spot { find: :gnome, position: xy(1930, 850) },
      Spot { find: :crystals, position: xy(3090, 1075) },
    ],
    roots: [xy(1092, 720), xy(1965, 616), xy(2770, 736), xy(2752, 1046), xy(3636, 470)],
  }
}

pub fn house(cellar: Cellar) -> House {
  House { cellar, hatch_x: [1350.0, 2060.0, 2850.0, 3600.0][Int(cellar)] }
}

fn passage(name: Str, take waypoints: List<Waypoint>) -> Passage { Passage { name, waypoints } }

// A side passage leaves a chamber squarely, through a flared mouth. A sharper lip would be a barb
// that hooks her boots.
fn passages() -> List<Passage> { entrance_series() + upper_series() + deep_series() }

pub fn cave() -> Frozen<Cave> { Frozen.of(Cave(passages())) }

// Every trip begins this way, which teaches one thing at a time: a squeeze, a root and a corner.
fn entrance_series() -> List<Passage> {
  [
    passage("Badger Pot", [
      via(0, 30, 60), via(8, 190, 66), via(-5, 360, 88), via(120, 385, 104), via(270, 388, 84),
    ]),
    passage("The Doormat", [
      via(270, 388, 84), via(350, 424, 54), via(430, 388, 50), via(505, 416, 48),
    ]),
    passage("The Letterbox", [
      via(505, 416, 48), via(550, 419, 26), via(600, 421, 26), via(645, 423, 48), via(690, 420, 60),
    ]),
    passage("Pancake Parlor", [via(690, 420, 60), via(780, 408, 112), via(880, 432, 74)]),
    passage("The Belfry", [
      via(780, 412, 96), via(795, 305, 54), via(910, 280, 46), via(990, 262, 84),
      via(1040, 270, 62),
    ]),
    passage("The Coal Chute", [
      via(880, 432, 74), via(970, 490, 54), via(962, 625, 100), via(1060, 705, 52),
      via(1150, 735, 50),
    ]),
    passage("Fossil Alley", [
      via(972, 618, 84), via(880, 672, 50), via(790, 720, 46), via(730, 722, 25), via(680, 724, 25),
      via(630, 725, 50), via(540, 712, 108), via(470, 728, 66),
    ]),
    passage("The Waiting Room", [via(1150, 735, 50), via(1240, 726, 92), via(1320, 740, 56)]),
    passage("The Deckchair", [
      via(1320, 740, 56), via(1360, 742, 38), elbow(1450, 742, 38), via(1450, 655, 38),
      via(1455, 590, 68), via(1530, 570, 100),
    ]),
    passage("Piccadilly", [via(1530, 570, 100), via(1650, 572, 130), via(1790, 585, 92)]),
  ]
}

fn upper_series() -> List<Passage> {
  [
    passage(
      "Pickle Chimney",
      [
        via(1670, 572, 116), via(1690, 465, 38), elbow(1690, 385, 38), via(1608, 385, 38),
        via(1570, 387, 27), via(1530, 388, 27), via(1480, 390, 50), via(1420, 395, 74),
        via(1350, 385, 66),
      ] + house(:jam).shaft(),
    ),
    passage("The Long Grovel", [
      via(1790, 585, 92), via(1880, 625, 50), via(1980, 602, 46), via(2080, 644, 48),
      via(2170, 650, 96), via(2260, 670, 70),
    ]),
    passage("Lost Property", [
      via(2170, 652, 88), via(2162, 745, 52), via(2085, 835, 52), via(1960, 832, 92),
      via(1900, 842, 64),
    ]),
    passage(
      "The Corkscrew",
      [
        via(2170, 652, 88), via(2185, 550, 54), via(2295, 550, 38), elbow(2390, 550, 38),
        elbow(2390, 420, 38), via(2305, 420, 38), via(2250, 418, 74), via(2195, 420, 62),
        via(2150, 420, 38), elbow(2060, 420, 38), via(2060, 335, 38),
      ] + house(:beer).shaft(),
    ),
  ]
}

fn deep_series() -> List<Passage> {
  [
    passage("The Plughole", [
      via(2260, 670, 70), via(2330, 698, 56), via(2390, 700, 38), elbow(2480, 700, 38),
      via(2480, 800, 38), via(2485, 885, 66), via(2570, 905, 96),
    ]),
    passage("The Ballroom", [via(2570, 905, 96), via(2700, 888, 140), via(2850, 905, 96)]),
    passage("The Jewel Box", [
      via(2690, 892, 124), via(2695, 1025, 52), via(2810, 1060, 46), via(2860, 1064, 24),
      via(2940, 1066, 24), via(2990, 1066, 52), via(3070, 1052, 112), via(3135, 1062, 70),
    ]),
    passage(
      "The Branch Line",
      [
        via(2720, 892, 122), via(2730, 770, 50), via(2805, 700, 50), via(2835, 610, 72),
        via(2850, 555, 48), via(2850, 510, 25), via(2850, 400, 25), via(2850, 355, 46),
      ] + house(:railway).shaft(),
    ),
    passage("The Mangle", [
      via(2850, 905, 96), via(2950, 900, 50), via(3000, 895, 24), via(3150, 880, 24),
      via(3195, 875, 52), via(3270, 862, 92), via(3335, 870, 58),
    ]),
    passage(
      "The Back Stairs",
      [
        via(3335, 870, 58), via(3372, 872, 38), elbow(3460, 872, 38), via(3460, 790, 38),
        via(3460, 740, 68), via(3460, 690, 62), via(3460, 655, 38), elbow(3460, 570, 38),
        via(3545, 570, 38), via(3620, 562, 74), via(3650, 480, 52), via(3600, 400, 50),
      ] + house(:crypt).shaft(),
    ),
  ]
}
