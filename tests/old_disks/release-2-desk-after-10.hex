0 47c2333f62e44a92000000000000000008000000000000003f01
1 aa73b330d863aecc0000000000000000410000000000000084a42e5e59d85d12de60830b3c14c119ce026400822473dfa200c1b36c6001822473dfa200c1b36c6018c0621f954acee4d987579e1f1d8daf2abdf7409319d007
2 e84d55be065656ed01000000000000001200000000000000825f18333de062c1381702c3b20b00416102
3 259fbb78e54649e202000000000000002e00000000000000825f18333de063c193fc03c3b20b02447363616e03c278840382805bfcfaa102241ff46119c904197f021ae09304
4 69acaa733c3852a503000000000000001c00000000000000825f18333de062c2528b04472f612f7363616ec3b20b024373656504
5 29fc974cd37821bf04000000000000001d00000000000000825f18333de062c2528b05492e2e2f612f7363616ec3b20b0242757005
6 44278db7e86373e105000000000000007c00000000000000825f18333d82d85da97e621f04477da15212d6c81f2a5d8d0341d1da8e844e85328e56d278e882d16a6d7e00006085610ab8151732d85d28ba614162614161621f954acee4d987579e1f1d8daf2abdf74093621f04477da15212d6c81f2a5d8d0341d1da8e621f644587efbf8c81d91fc985bcf4902070afc0c1f660
639 01
739 02
839 03
939 04
1039 05
1139 06
