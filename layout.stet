// Describes a dump's layout, as the caller gives it and as the reader reports it.
import ./finding { Finding }
import ./offsets { Base }
import ./preview { ByteOrder }

// How a dump was printed. Sizes are in bytes.
pub data Layout {
  has_offsets: Finding<Bool>,
  // This is none if there are no offsets, and then the addresses start at 0.
  offset_base: Finding<Base>?,
  group_size: Size,
  row_size: Size,
  has_preview: Finding<Bool>,
  // This is none if each group is a single byte.
  byte_order: Finding<ByteOrder>?,
}

// What the caller knows about the layout. Whatever is left out is inferred.
pub data Hints {
  has_offsets: Bool? = none,
  offset_base: Base? = none,
  has_preview: Bool? = none,
  byte_order: ByteOrder? = none,
}
