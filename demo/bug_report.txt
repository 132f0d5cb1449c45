The parser chokes on this record. I cut a row out, and retyped the last one.

> $ od -t x2z record.bin
> 0000000 4552 3143 0001 0002 6564 6461 6220 6565  >REC1....dead bee<
> 0000020 0000 0000 0000 0000 0000 0000 0000 0000  >................<
> *
> 0000100 6163 6566 3020 2031 3230 3020 2033 3430  >cafe 01 02 03 04<
> [snip]
> 0000140 4e45 0a45 0021                           >END.!<
> 0000145
