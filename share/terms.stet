// The words that the server and the page both use.

pub table Place | title: Str    | noun: Str {
  cutter        | "Lock cutter" | "lock cutter"
  recorder      | "Recorder"    | "recorder"
  witness       | "Witness"     | "witness"
}

// Why an opening was called off.
pub table Reason | sentence: Str {
  paid           | "The tenant has paid."
  postponed      | "It has been postponed."
  mistake        | "It was posted by mistake."
}
