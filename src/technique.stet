// The kinds of reasoning that a puzzle may need. The solver and the checks on it share these.

pub type Technique =
  | block         // Three cells of a block are alike, so the fourth differs.
  | checkerboard  // The fourth cell of a block can't complete a checkerboard.
  | last_exit     // A piece has one empty neighbor, and has to grow into it.
  | border        // Each clay takes one unbroken stretch of the border, if any.
  | pocket        // One clay can't reach a cell, so it's the other.
  | bottleneck    // Every route between two pieces of a clay goes through one cell.
  | what_if       // One clay in a cell would soon force another cell to be both.

// A what-if has to fit in a reader's head, so it's short and uses only the plainer techniques.
pub const max_consequences = 4
pub const what_if_techniques: List<Technique> = [:block, :checkerboard, :last_exit, :border]
