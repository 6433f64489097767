// The game that's being played.
import ./game { Game }

pub var current = Game(1)
