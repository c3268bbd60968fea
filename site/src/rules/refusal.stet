// Why the book wasn't changed.
pub table Refusal | reason: Str {
  blank_name      | "A name needs at least one character, besides spaces."
  long_name       | "A name can have at most 20 characters."
  already_signed  | "This morning has already been signed."
  full            | "The book is full, at 100 mornings. Remove one to make room for this one."
  unsaved         | "The browser couldn't save that, so the book is as it was. Its storage may be full."
}
