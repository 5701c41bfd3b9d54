0 47c2333f62e44a92000000000000000008000000000000003f01
1 18f5df39e4adc9480000000000000000410000000000000084a42e5e59d85d12de60830b3c14c119ce026400822473dfa200c1b36c6001822473dfa200c1b36c6018c0621f1944983029c050df1f77890cffb9be7c9719d007
2 144a4ac5ea96262901000000000000001200000000000000825f18333de062c1381702c3b20b00416102
3 487fe9684ab933e702000000000000002b00000000000000825f18333de063c193fc03c3b20b02447363616e03c278840382805bfcfaa102241ff461198002197f0205
639 6f74686572
