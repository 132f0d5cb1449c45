// Rows whose spacing doesn't show where the data stops and the preview starts.
import hexdump { read }
import ./helpers { is_only }

const two_rows = "00: 61 62 63 64 65 66 67 68 abcdefgh\n08: 61 62 63 64 65 66 67 68 abcdefgh\n"
const letters = "abcdefghabcdefgh"

test "two blanks in the preview of an unpadded row aren't its gutter" {
  expect is_only(read(two_rows + "10: 61 62 20 20 63 64 65 ab  cde"), 0, letters + "ab  cde")
}
