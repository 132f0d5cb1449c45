// A remark after a correct preview makes its row a mismatch, and costs no bytes.
import hexdump { Mismatch }
import ./helpers { both_calls, run }

test "a remark doesn't cost a row whose preview starts like a group" {
  text = """
     2000 31322061 70706c65 7320616e 64207065  12 apples and pe  <-- here
     2010 617273                               ars
    """

  for dump in both_calls(text) {
    expect dump.runs == [run(0x2000, "12 apples and pears")] and dump.gaps == []
    expect dump.mismatches == [Mismatch { line: 1, address: 0x2000 }]
    expect dump.bytes() fails :mismatch(_)
  }
}

test "nor does it make such a preview into data" {
  text = """
    00000000: 3230 3237 2020 2020 2020 2020 2020 2020  2027              <-- here
    00000010: 746f 7461 6c20 6973 2031 3520 4555 522e  total is 15 EUR.
    00000020: 0a                                       .
    """

  for dump in both_calls(text) {
    expect dump.runs == [run(0, "{"2027".pad_end(16)}total is 15 EUR.\n")] and dump.conflicts == []
    expect dump.mismatches == [Mismatch { line: 1, address: 0 }]
  }
}
