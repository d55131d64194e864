// Why a request was refused. The caller gets "ERR" and the case's name.
pub type Refusal =
  | unknown  // There's no such command.
  | bad      // An argument is missing, malformed or out of range.
