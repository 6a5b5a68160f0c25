// Moves simple climbers of different builds up a set of holds, for route setters.
