// What the readers of the user's input have in common.

// A mistake in the input, with its line if it's on one.
pub data Mistake { line: Int? = none, message: Text }
