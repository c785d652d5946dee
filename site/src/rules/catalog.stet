// The orders that come with the page, roughly from the easiest to the hardest.
import ./order { Glows, Order }
import ./puzzle { Puzzle }
import ./route

pub const orders: List<Order> = entries.map(entry => entry.order())

pub fn find(id: Str) -> Order? { orders.first_where(it => it.id == id) }

pub fn after(id: Str) -> Order? { orders.get((try orders.find_where(it => it.id == id)) + 1) }

// The pins are written out so that the page needn't search for them. A test checks that they're
// the setter's own.
data Entry {
  id: Text,
  customer: Text,
  title: Text,
  glows: Glows,
  route: Text,
  pins: List<Int> = [],
  advice: Text,
}

fn Entry.order(self) -> Order {
  answer = route.parse(@route) else panic("{@title} has a faulty route")
  puzzle = Puzzle(answer, @pins)
  Order {
    id: @id,
    customer: @customer,
    title: @title,
    advice: @advice,
    glows: @glows,
    answer,
    puzzle,
  }
}

const entries: List<Entry> = [
  Entry {
    id: "bistro",
    customer: "Bistro Lentement",
    title: "The Snail",
    glows: [:amber],
    route: "7x5 0,1 D3 R6 U4 L4 D3 R3 U2 L2",
    advice: "Drag from the flame at A, or tap a dotted line. Each run is as long as the note "
      + "says, and then the tube turns.",
  },
  Entry {
    id: "books",
    customer: "Nine Lives Books",
    title: "The Cat",
    glows: [:violet],
    route: "9x9 7,3 R1 D5 L7 U4 L1 U4 R1 D1 R2 U1 R1 D4 R1 D1 R1 D2 L2",
    advice: "Each number beside the grid counts the glowing cells in its row or column. You can "
      + "work from Z as well as from A.",
  },
  Entry {
    id: "locksmith",
    customer: "All-Night Locksmith",
    title: "The Key",
    glows: [:amber],
    route: "8x4 2,2 D1 L2 U3 R2 D1 R5 D2 B L2 F U1",
    advice: "A run of 1 may be a dip to the back layer, or a rise from it. Back there the tube "
      + "is painted black, and isn't counted.",
  },
  Entry {
    id: "records",
    customer: "B-Side Records",
    title: "The Quavers",
    glows: [:blue, :pink],
    route: "7x7 1,4 L1 D2 R2 U6 R4 D6 L2 U2 R1 B U3 F L2",
    advice: "A long run fits in few places. To start in the middle, pick a run on the note, and "
      + "then the cell where it begins.",
  },
  Entry {
    id: "cantina",
    customer: "Dry Gulch Cantina",
    title: "The Cactus",
    glows: [:green, :amber],
    route: "9x9 3,7 U2 L3 U3 R1 D2 R2 U4 R2 D3 R2 U2 R1 D3 L3 D3 B R1 D1 F L4",
    pins: [17],
    advice: "B is a pinned bend, without which there would be two answers. It's dark, so it's on "
      + "the back layer. You can work outward from it.",
  },
  Entry {
    id: "hot-dogs",
    customer: "Long Frank's Hot Dogs",
    title: "The Dachshund",
    glows: [:red],
    route: "10x7 0,1 R2 U1 R1 D2 R5 U2 R1 D6 L1 U2 L5 D2 L1 U3 L2 U1",
    advice: "The note says how many spots are painted black. If there are none, the tube never "
      + "dips.",
  },
  Entry {
    id: "chapel",
    customer: "Drive-In Chapel",
    title: "The Heart",
    glows: [:pink],
    route: "8x7 3,1 U1 L2 D1 L1 D2 R1 D1 R1 D1 R1 D1 R1 U1 R1 U1 R1 U1 R1 U2 L1 U1 L2 D1",
    advice: "The note reads the same in both directions, and so do the columns.",
  },
  Entry {
    id: "jazz",
    customer: "Rain Check Jazz Club",
    title: "The Umbrella",
    glows: [:blue, :amber],
    route: "9x8 1,3 R7 U1 L1 U1 L1 U1 L4 D1 L1 D1 L1 D1 B R4 D1 F D3 L2 U1",
    advice: "On the back layer, the tube can pass behind itself.",
  },
  Entry {
    id: "diner",
    customer: "The Owl Diner",
    title: "The Coffee Cup",
    glows: [:white, :amber, :amber],
    route: "8x8 2,0 D1 R1 D1 B L2 D1 F R6 D2 L1 B L1 U1 F D2 L1 D1 L3 U1 L1 U3",
    pins: [12],
    advice: "Find the row that has room for the 6, and work outward from there.",
  },
  Entry {
    id: "car-wash",
    customer: "Jumbo Car Wash",
    title: "The Elephant",
    glows: [:pink],
    route: "10x8 0,4 D1 R1 U4 R1 U1 R3 D3 L2 U1 B U1 R3 F R3 D6 L2 U2 L2 D2 L2 U3 L1",
    advice: "Every dip and every rise is a 1, so a stretch of black begins and ends with one.",
  },
  Entry {
    id: "tattoo",
    customer: "Bosun's Tattoo Parlor",
    title: "The Sailor's Knot",
    glows: [:red, :amber, :green, :blue],
    route: "7x7 2,3 D3 L2 U2 R1 B R2 F R3 D2 L2 U1 B U2 F U3 R2 D2 L1 B L2 F L3 U2 R2 D1",
    advice: "A dip, a run of 2 and a rise will carry the tube under a crossing.",
  },
  Entry {
    id: "oysters",
    customer: "Ahab's Oyster Bar",
    title: "The Whale",
    glows: [:white, :blue, :white, :white],
    route: "11x8 1,5 R1 B U2 R2 F L4 D4 R8 U1 R1 U3 R1 U1 L3 D1 R1 D2 L2 U2 L1 B U1 L1 F U2 R1 B "
      + "L3 F R1 D2",
    pins: [3],
    advice: "Few rows have room for the 8, so try it first.",
  },
  Entry {
    id: "arcade",
    customer: "Last Quarter Arcade",
    title: "The Ghost",
    glows: [:white, :white, :red],
    route: "7x7 2,2 D1 B R2 F U1 B U2 F R1 D1 R1 D5 L1 U1 L1 D1 L2 U1 L1 D1 L1 U5 R1 U1 R2",
    advice: "Place the two 5s first, and count the steps between them.",
  },
  Entry {
    id: "lounge",
    customer: "The Blue Hour Lounge",
    title: "The Daiquiri",
    glows: [:pink, :pink, :green, :blue, :blue],
    route: "7x10 5,0 L1 D1 B D2 F D1 B L1 D1 F L2 U1 L1 U2 R6 D2 L1 D1 L1 B D1 L1 F D2 B D1 L2 F "
      + "R4",
    pins: [21],
    advice: "This one dips four times. Start from Z, where the rows are nearly empty.",
  },
  Entry {
    id: "motel",
    customer: "The Paradise Motel",
    title: "The Flamingo",
    glows: [:pink, :amber, :amber],
    route: "9x13 0,3 U2 R1 U1 R2 D3 L1 D1 L1 D2 R1 D1 R4 U1 R2 U1 L1 U1 L3 D1 R2 B D3 L3 F D4 L1 "
      + "B U2 R2 F R1 U2",
    pins: [22, 28],
    advice: "This is the one that the shop is named for. Work from the pins, and leave the top "
      + "for last.",
  },
]
