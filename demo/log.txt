[    9.999998] eth0 rx: 00000000: 68 65 6c 6c 6f 20 77 6f  hello wo
[    9.999999] eth0 tx: 00000000: 63 61 66 65 20 31 32 33  cafe 123
[   10.000001] usb 1-1: new device number 12
[   10.000002] eth0 rx: 00000008: 72 6c 64                 rld
[   10.000003] eth0 tx: 00000008: 34 0a                    4.
[   10.000004] Code: 48 89 e5 41 57 41 56 53
