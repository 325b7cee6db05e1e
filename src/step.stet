// One step of a worked solution.
import ./board { Clay }
import ./deduction { Clash }
import ./grid { Cell }
import ./technique { Technique }

// Only a what-if has a `trial`.
pub data Step { cell: Cell, clay: Clay, reason: Technique, trial: Trial? = none }

// What comes of supposing the other clay: it forces these cells in turn, and then there's a clash.
pub data Trial { forced: List<Step>, clash: Clash }
