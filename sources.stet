// The independent sources of error, and a result's sensitivity to each.

// An original reading. Its name is its identity.
pub data Source { name: Text, value: F64, uncertainty: F64 }

// How far a result moves for each unit that one source moves.
pub data Term { source: Frozen<Source>, sensitivity: F64 }
