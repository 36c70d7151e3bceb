// The evening's rooms, in the order that they're danced.
import ./plan { Plan }

// `id` is saved and goes in links, so it mustn't change. `hint` has the corners of a dance that
// wins three stars, in tenths of a tile.
pub data Room { key id: Text, title: Text, advice: Text, plan: Plan, hint: List<(Int, Int)> }

// Stars are only offered where there's a known way to win them all.
pub fn Room.has_stars(self) -> Bool { not @hint.is_empty() }

pub const all: List<Room> = [
  Room {
    id: "first-steps",
    title: "First Steps",
    advice: "Drag from their joined hands straight across the floor. "
      + "The broom has to reach each dusty tile before the mop does.",
    plan: Plan(
      """
        . . . . . . . . . . . . . . . . .
        . . . . . . . . . . . . . . . . .
        . . . . . . . . . . . . . . . . .
        . . . . . . . . . . . . . . . . .
        . . . . # . . . . # . . . . # . .
        . . S . . . . . . . . . . . . . .
        . . . . . . . . . . . . . . . . .
        . . . . . . . . . . . . . . . . .
        . . . . . . . . . . . . . . . . .
        . . . . . . . . . . . . . . . . .
        . . . . . . . . . . . . . . . . .
        """,
      bars: 4,
    ),
    hint: [(153, 55)],
  },
  Room {
    id: "long-way",
    title: "The Long Way",
    advice: "Go straight, and the mop gets there first. "
      + "Wander for half a bar on the way, and the two change places.",
    plan: Plan(
      """
        . . . . . . . . . . . . . . . . .
        . . . . . . . . . . . . . . . . .
        . . . . . . . . . . . . . . . . .
        . . . . . . . . . . . . . . . . .
        . . . . . . . . . . # # # . . . .
        . . S . . . . . . . . . . . . . .
        . . . . . . . . . . . . . . . . .
        . . . . . . . . . . . . . . . . .
        . . . . . . . . . . . . . . . . .
        . . . . . . . . . . . . . . . . .
        . . . . . . . . . . . . . . . . .
        """,
      bars: 5,
    ),
    hint: [(25, 58), (55, 92), (75, 55), (145, 55)],
  },
  Room {
    id: "sugar",
    title: "Spilled Sugar",
    advice: "A tile that’s swept can wait for its shine. "
      + "Loop back, and bring the mop round to it later.",
    plan: Plan(
      """
        . . . . . . . . . . . . . . . . .
        . . . . . . . . . . . . . . . . .
        . . . . . . . . . . . # . . . . .
        . . . . . . . . . . # . . . . . .
        . . . . . . . . . # . . . . . . .
        . . . . . . . . # . . . . . . . .
        . . . . . . . # . . . . . . . . .
        . . . . . . # . . . . . . . . . .
        . . S . . # . . . . . . . . . . .
        . . . . . . . . . . . . . . . . .
        . . . . . . . . . . . . . . . . .
        """,
      bars: 9,
    ),
    hint: [(49, 78), (43, 20), (89, 36), (48, 85), (78, 98), (126, 27)],
  },
  Room {
    id: "rug",
    title: "Under the Rug",
    advice: "So that’s where it all went. "
      + "Curve the way that they twirl, and one partner stays on the inside for longer.",
    plan: Plan(
      """
        . . . . . . . . . . . . . . . . .
        . . . . . . . . . . . . . . . . .
        . . . . . . . . . . . . . . . . .
        . . . . . . . . . . . . . . . . .
        . . . . . . . # # # . . . . . . .
        . . S . . . . # # # . . . . . . .
        . . . . . . . # # # . . . . . . .
        . . . . . . . . . . . . . . . . .
        . . . . . . . . . . . . . . . . .
        . . . . . . . . . . . . . . . . .
        . . . . . . . . . . . . . . . . .
        """,
      bars: 8,
    ),
    hint: [(33, 31), (64, 45), (70, 59), (70, 83), (123, 80), (122, 42), (80, 37), (62, 30)],
  },
  Room {
    id: "cake",
    title: "Cake Crumbs",
    advice: "There are crumbs all round the table. "
      + "The couple need space to twirl, so the line keeps its distance.",
    plan: Plan(
      """
        . . . . . . . . . . . . . . . . .
        . . . . . . . . . . . . . . . . .
        . . . . . . . . # . . . . . . . .
        . . . . . . # . . . # . . . . . .
        . . . . . . . . . . . . . . . . .
        . . S . . # . . T . . # . . . . .
        . . . . . . . . . . . . . . . . .
        . . . . . . # . . . # . . . . . .
        . . . . . . . . # . . . . . . . .
        . . . . . . . . . . . . . . . . .
        . . . . . . . . . . . . . . . . .
        """,
      bars: 11,
    ),
    hint: [
      (61, 62), (57, 27), (31, 36), (26, 90), (136, 92), (148, 61), (117, 43), (106, 14), (70, 21),
    ],
  },
  Room {
    id: "wallflowers",
    title: "Wallflowers",
    advice: "The shy guests stood in the corners all night. "
      + "It’s a long way round, so don’t waste the music.",
    plan: Plan(
      """
        . . . . . . . . . . . . . . . . .
        . # # . . . . . . . . . . . # # .
        . . . . . . . . . . . . . . . . .
        . . . . . . . . . . . . . . . . .
        . . . . . . . . . . . . . . . . .
        . . . . . . . . S . . . . . . . .
        . . . . . . . . . . . . . . . . .
        . . . . . . . . . . . . . . . . .
        . . . . . . . . . . . . . . . . .
        . # # . . . . . . . . . . . # # .
        . . . . . . . . . . . . . . . . .
        """,
      bars: 12,
    ),
    hint: [(82, 84), (69, 92), (14, 93), (22, 1), (171, 53), (124, 109), (89, 31), (156, 23)],
  },
  Room {
    id: "two-tables",
    title: "Tables for Two",
    advice: "There’s little space to dawdle here. "
      + "Put the timing right before you go into a narrow place.",
    plan: Plan(
      """
        . . . . . . . . . . . . . . . . .
        . . . . . . . . . . . . . . . . .
        . . . . . . . . # . . . . . . . .
        . . . . . # . . . . . # . . . . .
        . . . . . . . . . . . . . . . . .
        . . . # . T . . S . . T . # . . .
        . . . . . . . . . . . . . . . . .
        . . . . . # . . . . . # . . . . .
        . . . . . . . . # . . . . . . . .
        . . . . . . . . . . . . . . . . .
        . . . . . . . . . . . . . . . . .
        """,
      bars: 13,
    ),
    hint: [
      (75, 103), (23, 61), (13, 92), (58, 91), (85, 88), (154, 76), (130, 27), (95, 15), (24, 21),
      (18, 68),
    ],
  },
  Room {
    id: "last-waltz",
    title: "The Last Waltz",
    advice: "Someone has left their heart on the dance floor. Be gentle with it.",
    plan: Plan(
      """
        . . . . . . . . . . . . . . . . .
        . . . . . . . . . . . . . . . . .
        . . . . . . # # . # # . . . . . .
        . . . . . # . . # . . # . . . . .
        . . . . . # . . . . . # . . . . .
        . . . . . . # . . . # . . . . . .
        . . . . . . . # . # . . . . . . .
        . . . . . . . . # . . . . . . . .
        . . S . . . . . . . . . . . . . .
        . . . . . . . . . . . . . . . . .
        . . . . . . . . . . . . . . . . .
        """,
      bars: 11,
    ),
    hint: [
      (100, 96), (116, 68), (75, 55), (98, 21), (128, 63), (99, 93), (62, 48), (74, 28), (111, 39),
    ],
  },
  Room {
    id: "encore",
    title: "Encore",
    advice: "Every tile is dusty, and there are no stars to win. "
      + "Dance for a high score, or just for the pattern.",
    plan: Plan(
      """
        # # # # # # # # # # # # # # # # #
        # # # # # # # # # # # # # # # # #
        # # # # # # # # # # # # # # # # #
        # # # # # # # # # # # # # # # # #
        # # # # # # # # # # # # # # # # #
        # # # # # # # # $ # # # # # # # #
        # # # # # # # # # # # # # # # # #
        # # # # # # # # # # # # # # # # #
        # # # # # # # # # # # # # # # # #
        # # # # # # # # # # # # # # # # #
        # # # # # # # # # # # # # # # # #
        """,
      bars: 24,
    ),
    hint: [],
  },
]
