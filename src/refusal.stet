// Why a request was refused. The caller gets "ERR" and the case's name.
pub type Refusal =
  | unknown    // There's no such command.
  | bad        // An argument is missing, malformed or out of range.
  | missing    // There's no such bundle.
  | unordered  // The site has no open order for that bundle.
  | changed    // The bundle's file has changed since it was ordered.
  | many       // The site has too many open orders.
  | late       // The deadline can't be met, or one couldn't be at that speed.
  | range      // The bytes are past the end of the bundle, or would leave a gap after those sent.
  | far        // The deadline is after the end of next month.
