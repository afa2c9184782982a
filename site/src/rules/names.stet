// What the passages of caves 2 to 50 are called. No name is in two of these lists.
import ./hollow { Cellar, Find }

// There's one for each cave, in order.
pub const entrances: List<Text> = [
  "Ferret Hole", "Otter Sink", "Molehill Pot", "Stoat Rift", "Toad Hole", "Weasel Pot", "Vole Hole",
  "Hedgehog Pot", "Newt Sink", "Jackdaw Pot", "Nettle Pot", "Bramble Hole", "Thistle Pot",
  "Turnip Sink", "Rhubarb Pot", "Parsnip Hole", "Mustard Pot", "Coffee Pot", "Chimney Pot",
  "Flower Pot", "Lobster Pot", "Honey Pot", "Pepper Pot", "Glue Pot", "Adder Rift", "Polecat Pot",
  "Hornet Hole", "Gander Sink", "Old Ram Pot", "Goat's Leap", "Boggart Hole", "Goblin Pot",
  "Witch's Sink", "Ogre's Well", "Gale Pot", "Thunder Pot", "Drizzle Sink", "Hailstone Pot",
  "Vicar's Folly", "Tinker's Rift", "Poacher's Pot", "Miser's Hole", "Crackpot", "Tin Pot",
  "Hot Pot", "Fusspot", "Pot Luck", "Last Resort", "Jackpot",
]

pub const squeezes: List<Text> = [
  "The Cat Flap",
  "The Toast Rack",
  "The Trouser Press",
  "The Corset",
  "The Cheese Press",
  "The Sardine Tin",
  "The Rolling Pin",
  "The Keyhole",
  "The Napkin Ring",
  "The Bottleneck",
  "The Toothpaste Tube",
  "The Waffle Iron",
  "The Drainpipe",
  "The Nutcracker",
  "Second Helpings",
  "The Tight Spot",
  "The Flower Press",
  "The Serving Hatch",
  "The Sausage Machine",
  "The Buttonhole",
  "The Piping Bag",
  "Last Year's Trousers",
]

pub const corners: List<Text> = [
  "The U-Bend", "The Coat Hanger", "The Hairpin", "The Dog's Leg", "The Pretzel", "The Paper Clip",
  "The Boomerang", "The Funny Bone", "The Ironing Board", "The Umbrella Handle", "The Bendy Straw",
  "The Naughty Corner", "The Sofa Bed", "The Periscope", "The Hockey Stick", "The Curtsy",
  "The Crankshaft", "The Croissant", "Lumbago Corner", "The Three-Point Turn",
]

pub const chambers: List<Text> = [
  "The Village Hall", "The Bandstand", "Crumpet Chamber", "The Drawing Room", "The Bus Station",
  "The Conservatory", "The Vestry", "The Bingo Hall", "Teapot Junction", "The Roundabout",
  "The Tea Rooms", "The Snug", "Market Square", "The Pavilion", "Custard Hall", "The Landing",
  "The Departure Lounge", "The Front Parlor", "Dumpling Dome", "The Big Top", "The Scullery",
  "The Corn Exchange",
]

pub const crawls: List<Text> = [
  "The Hall Carpet", "The Garden Path", "Kneecap Alley", "The Slow Lane", "The Laundry Chute",
  "Gravy Lane", "The Bramble Patch", "The Long Way Round", "The Draft Excluder", "Porridge Passage",
  "The Towpath", "The Allotments", "Pilgrim's Shuffle", "The Scenic Route", "Treacle Street",
  "The Washing Line", "The Sock Drawer", "Worm's Way", "The Sunday Stroll", "The Short Cut",
]

pub const slots: List<Text> = [
  "Wishful Thinking", "The Coin Slot", "The Piggy Bank", "The Mousehole", "Fat Chance",
  "The Ballot Box", "The Needle's Eye", "Second Thoughts", "The Toaster", "No Thoroughfare",
]

pub table hiding(find: Find) -> List<Text> {
  :bats     => ["The Dormitory", "The Cloakroom", "The Attic", "Forty Winks", "The Umbrella Stand"]
  :ammonite => ["The Museum", "Old Curiosity", "The Swiss Roll", "The Seaside", "Snail's Pace"]
  :gnome    => ["The Potting Shed", "Left Luggage", "The Rockery", "Gone Fishing", "The Hermitage"]
  :crystals => ["The Sugar Bowl", "The Chandelier", "The Tiara", "The Salt Shaker", "Best China"]
}

pub table leading_to(cellar: Cellar) -> List<Text> {
  :jam     => ["Chutney Chimney", "The Jam Funnel", "Marmalade Rise", "Damson Drop"]
  :beer    => ["Last Orders", "The Yard of Ale", "The Hiccup", "The Bunghole"]
  :railway => ["The Up Line", "Platform Nine", "The Sidings", "The Funicular"]
  :crypt   => ["The Creeps", "The Dumbwaiter", "Dead of Night", "The Rude Awakening"]
}
