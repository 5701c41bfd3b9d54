0 47c2333f62e44a92000000000000000008000000000000003f01
1 8e5584f2efd066e20000000000000000410000000000000084a42e5e59d85d12de60830b3c14c119ce026400822473dfa200c1b36c6001822473dfa200c1b36c6018c0621f644587efbf8c81d91fc985bcf4902070af19d007
2 5b11f2807f8a8ea501000000000000001200000000000000825f18333de062c1381702c3b20b00416102
3 cee8705503aa2e9702000000000000002b00000000000000825f18333de063c193fc03c3b20b02447363616e03c278840382805bfcfaa102241ff461198002197f0205
4 f52acbc4303b2cd30300000000000000af00000000000000825f18333d82d85da97e621f04477da15212d6c81f2a5d8d0341d1da8e844e85328e56d278e882d16a6d7e00046085610ab8151732d85d28ba614162614161621f954acee4d987579e1f1d8daf2abdf74093621f04477da15212d6c81f2a5d8d0341d1da8e621f644587efbf8c81d91fc985bcf4902070afc00fb963c1381704c3b20b01582463386436313235322d613137642d343730342d386564612d64313431303338643564326104c1006408
5 c93ca21e4e2031ad0400000000000000a300000000000000825f18333d82d85da97e621f04477da15212d6c81f2a5d8d0341d1da8e844e85328e56d278e882d16a6d7e1880046085610ab8151732d85d28ba614162614161621f954acee4d987579e1f1d8daf2abdf74093621f04477da15212d6c81f2a5d8d0341d1da8e621f644587efbf8c81d91fc985bcf4902070afc00fb963c193fc05c3b20b04447363616e05c278840582805bfcfaa102241ff46119ff021980021900fe
6 0e8baf74dce468de05000000000000009700000000000000825f18333d82d85da97e621f04477da15212d6c81f2a5d8d0341d1da8e844e85328e56d278e882d16a6d7e190001046085610ab8151732d85d28ba614162614161621f954acee4d987579e1f1d8daf2abdf74093621f04477da15212d6c81f2a5d8d0341d1da8e621f644587efbf8c81d91fc985bcf4902070afc00fb961c278840582805bfcfaa102241ff461197f0319ff021a000001
639 6f74686572
640 01
740 02
840 03
