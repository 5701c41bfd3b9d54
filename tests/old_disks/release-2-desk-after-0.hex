0 47c2333f62e44a92000000000000000008000000000000003f01
1 ab3256b4486790250000000000000000410000000000000084a42e5e59d85d12de60830b3c14c119ce026400822473dfa200c1b36c6001822473dfa200c1b36c6018c0621fd3441987e2cd450c1f831c697554b4d49319d007
2 bd18b0af3e025c4b01000000000000001200000000000000825f18333de062c1381702c3b20b00416102
3 e8512e277d2351f302000000000000002e00000000000000825f18333de063c193fc03c3b20b02447363616e03c278840382805bfcfaa102241ff46119c904197f021ae09304
4 9a5bb9c66caa21e803000000000000001c00000000000000825f18333de062c2528b04472f612f7363616ec3b20b024373656504
5 870da791e20b46c304000000000000001d00000000000000825f18333de062c2528b05492e2e2f612f7363616ec3b20b0242757005
6 e6e984e8cc4dd64d05000000000000007c00000000000000825f18333d82d85da97e621f35452a30688d33401f3bd3d08f767d78ba844e85328e56d278e882d16a6d7e00006085610ab8151732d85d28ba614162614161621fd3441987e2cd450c1f831c697554b4d493621f35452a30688d33401f3bd3d08f767d78ba621f1944983029c050df1f77890cffb9be7c97c0c1f660
639 01
739 02
839 03
939 04
1039 05
1139 06
