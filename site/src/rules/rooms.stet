// The evening's rooms, in the order that they're danced.
import ./plan { Plan }

// `id` is saved and goes in links, so it mustn't change. `hint` has the corners of a dance that
// wins three stars, in tenths of a tile.
pub data Room { key id: Text, title: Text, advice: Text, plan: Plan, hint: List<(Int, Int)> }

// Stars are only offered where there's a known way to win them all.
pub fn Room.has_stars(self) -> Bool { not @hint.is_empty() }

pub const all: List<Room> = [
  Room {
    id: "first-steps",
    title: "First Steps",
    advice: "Drag from their joined hands straight across the floor. "
      + "The broom has to reach each dusty tile before the mop does.",
    plan: Plan(
      """
        . . . . . . . . . . . . . . . . .
        . . . . . . . . . . . . . . . . .
        . . . . . . . . . . . . . . . . .
        . . . . . . . . . . . . . . . . .
        . . . . . . . # # . . . # # . . .
        . . S . . . . . . . . . . . . . .
        . . . . . . . . . . . . . . . . .
        . . . . . . . . . . . . . . . . .
        . . . . . . . . . . . . . . . . .
        . . . . . . . . . . . . . . . . .
        . . . . . . . . . . . . . . . . .
        """,
      bars: 4,
    ),
    hint: [(150, 55)],
  },
  Room {
    id: "long-way",
    title: "The Long Way",
    advice: "Go straight, and the mop gets there first. "
      + "Then take hold of the line by its second dot, and pull down until the two change places.",
    plan: Plan(
      """
        . . . . . . . . . . . . . . . . .
        . . . . . . . . . . . . . . . . .
        . . . . . . . . . . . . . . . . .
        . . . . . . . . . . . . . . . . .
        . . . . . . . . . # # # . . . . .
        . . S . . . . . . . . . . . . . .
        . . . . . . . . . . . . . . . . .
        . . . . . . . . . . . . . . . . .
        . . . . . . . . . . . . . . . . .
        . . . . . . . . . . . . . . . . .
        . . . . . . . . . . . . . . . . .
        """,
      bars: 5,
    ),
    hint: [(30, 77), (56, 77), (72, 55), (145, 55)],
  },
  Room {
    id: "sugar",
    title: "Spilled Sugar",
    advice: "A tile that’s swept can wait for its shine. "
      + "Loop back, and bring the mop round to it later.",
    plan: Plan(
      """
        . . . . . . . . . . . . . . . . .
        . . . . . . . . . . . . . . . . .
        . . . . . . . . . . . # . . . . .
        . . . . . . . . . . # . . . . . .
        . . . . . . . . . # . . . . . . .
        . . . . . . . . # . . . . . . . .
        . . . . . . . # . . . . . . . . .
        . . . . . . # . . . . . . . . . .
        . . S . . # . . . . . . . . . . .
        . . . . . . . . . . . . . . . . .
        . . . . . . . . . . . . . . . . .
        """,
      bars: 9,
    ),
    hint: [(50, 48), (74, 87), (111, 74), (113, 17), (85, 20), (58, 74)],
  },
  Room {
    id: "rug",
    title: "Under the Rug",
    advice: "So that’s where it all went. "
      + "Curve the way that they twirl, and one partner stays on the inside for longer.",
    plan: Plan(
      """
        . . . . . . . . . . . . . . . . .
        . . . . . . . . . . . . . . . . .
        . . . . . . . . . . . . . . . . .
        . . . . . . . . . . . . . . . . .
        . . . . . . . # # # . . . . . . .
        . . S . . . . # # # . . . . . . .
        . . . . . . . # # # . . . . . . .
        . . . . . . . . . . . . . . . . .
        . . . . . . . . . . . . . . . . .
        . . . . . . . . . . . . . . . . .
        . . . . . . . . . . . . . . . . .
        """,
      bars: 8,
    ),
    hint: [(69, 42), (69, 88), (124, 75), (126, 51), (105, 39), (77, 36)],
  },
  Room {
    id: "cake",
    title: "Cake Crumbs",
    advice: "There are crumbs all round the table. "
      + "The couple need space to twirl, so the line keeps its distance.",
    plan: Plan(
      """
        . . . . . . . . . . . . . . . . .
        . . . . . . . . . . . . . . . . .
        . . . . . . . . # . . . . . . . .
        . . . . . . # . . . # . . . . . .
        . . . . . . . . . . . . . . . . .
        . . S . . # . . T . . # . . . . .
        . . . . . . . . . . . . . . . . .
        . . . . . . # . . . # . . . . . .
        . . . . . . . . # . . . . . . . .
        . . . . . . . . . . . . . . . . .
        . . . . . . . . . . . . . . . . .
        """,
      bars: 11,
    ),
    hint: [
      (21, 43), (39, 17), (59, 34), (20, 94), (142, 90), (148, 62), (117, 46), (107, 15), (47, 21),
    ],
  },
  Room {
    id: "wallflowers",
    title: "Wallflowers",
    advice: "The shy guests stood in the corners all night. "
      + "It’s a long way round, so don’t waste the music.",
    plan: Plan(
      """
        . . . . . . . . . . . . . . . . .
        . # # . . . . . . . . . . . # # .
        . . . . . . . . . . . . . . . . .
        . . . . . . . . . . . . . . . . .
        . . . . . . . . . . . . . . . . .
        . . . . . . . . S . . . . . . . .
        . . . . . . . . . . . . . . . . .
        . . . . . . . . . . . . . . . . .
        . . . . . . . . . . . . . . . . .
        . # # . . . . . . . . . . . # # .
        . . . . . . . . . . . . . . . . .
        """,
      bars: 12,
    ),
    hint: [(24, 108), (13, 32), (43, 9), (84, 68), (122, 14), (153, 26), (152, 82), (132, 94)],
  },
  Room {
    id: "two-tables",
    title: "Tables for Two",
    advice: "There’s little space to dawdle here. "
      + "Put the timing right before you go into a narrow place.",
    plan: Plan(
      """
        . . . . . . . . . . . . . . . . .
        . . . . . . . . . . . . . . . . .
        . . . . . . . . # . . . . . . . .
        . . . . . # . . . . . # . . . . .
        . . . . . . . . . . . . . . . . .
        . . . # . T . . S . . T . # . . .
        . . . . . . . . . . . . . . . . .
        . . . . . # . . . . . # . . . . .
        . . . . . . . . # . . . . . . . .
        . . . . . . . . . . . . . . . . .
        . . . . . . . . . . . . . . . . .
        """,
      bars: 12,
    ),
    hint: [(90, 91), (152, 79), (126, 15), (74, 19), (71, 16), (25, 29), (22, 78), (104, 93)],
  },
  Room {
    id: "last-waltz",
    title: "The Last Waltz",
    advice: "Someone has left their heart on the dance floor. Be gentle with it.",
    plan: Plan(
      """
        . . . . . . . . . . . . . . . . .
        . . . . . . . . . . . . . . . . .
        . . . . . . # # . # # . . . . . .
        . . . . . # . . # . . # . . . . .
        . . . . . # . . . . . # . . . . .
        . . . . . . # . . . # . . . . . .
        . . . . . . . # . # . . . . . . .
        . . . . . . . . # . . . . . . . .
        . . S . . . . . . . . . . . . . .
        . . . . . . . . . . . . . . . . .
        . . . . . . . . . . . . . . . . .
        """,
      bars: 11,
    ),
    hint: [
      (40, 71), (55, 60), (79, 66), (83, 36), (109, 36), (142, 69), (99, 86), (33, 78), (58, 32),
      (101, 47), (126, 58),
    ],
  },
  Room {
    id: "encore",
    title: "Encore",
    advice: "Every tile is dusty, and there are no stars to win. "
      + "Dance for a high score, or just for the pattern.",
    plan: Plan(
      """
        # # # # # # # # # # # # # # # # #
        # # # # # # # # # # # # # # # # #
        # # # # # # # # # # # # # # # # #
        # # # # # # # # # # # # # # # # #
        # # # # # # # # # # # # # # # # #
        # # # # # # # # $ # # # # # # # #
        # # # # # # # # # # # # # # # # #
        # # # # # # # # # # # # # # # # #
        # # # # # # # # # # # # # # # # #
        # # # # # # # # # # # # # # # # #
        # # # # # # # # # # # # # # # # #
        """,
      bars: 24,
    ),
    hint: [],
  },
]
