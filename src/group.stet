// The words that all of the controllers share.

// A controller's address, which is one byte on the wire.
pub type Id = Int where 0 <= it < 256

// A message, a sensor's reading or a command to a device. Only the application gives it a meaning.
pub type Word = u32

// The controllers 0 to `size - 1`, of which `tolerance` may have failed at the same time.
pub data Group { size: Size, tolerance: Size } where 2 <= size <= 256, tolerance < size

// What a controller chose to handle next. Nothing else about its run is unpredictable.
pub type Choice =
  | message(from: Id)  // Each sender's messages are taken in order, and it can send them again.
  | reading(Word)      // Nobody could send a reading again, so the record has its contents.
