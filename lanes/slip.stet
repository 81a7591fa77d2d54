// One stage in lanes/ found that an earlier one was wrong. That's always a bug, so tests let it
// fail them. But it needn't end a caller's encode, since planner/ can make the same plan.
pub data Slip { what: Text }
