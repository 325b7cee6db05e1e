// One step of a worked solution.
import ./board { Clay }
import ./grid { Cell }
import ./solver { Technique }

pub data Step { cell: Cell, clay: Clay, reason: Technique }
