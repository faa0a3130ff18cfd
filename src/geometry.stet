// Places on the field. North is up, so rows and y grow southward.

// A cell of ground, which is one character on the screen.
pub data Cell { column: Int, row: Int }
