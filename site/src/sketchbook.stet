// The line that the player has drawn in each room.
