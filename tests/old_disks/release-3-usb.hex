0 d02fcbc3931d78180000000000000000080000000000000005
1 6fe5551bb5647fdc00000000000000003f0000000000000084a42e5e59d85d12de60830b3c14c119ce026400822473dfa200c1b36c6001822473dfa200c1b36c6018c0621f0942f90f70a839a01ffff753579360dea302
2 48e16e4c74f689110100000000000000b800000000000000825f18333d82d85da97e621f074ea6c633af9fa31f0087cd9265373f88857d744e85328e56d278e882302519ce600082d16a6d7e00026085610ab8151732d85d28ba614162614161621f2042626467fea6101fb539484fc461a9a8621f074ea6c633af9fa31f0087cd9265373f88621f0942f90f70a839a01ffff753579360dea3c00fb963c1381702c3b20b01582461333966616633332d633661362d346530372d383833662d33373635393263643837303002c1006405
3 3297d46aee991dc70200000000000000a500000000000000825f18333d82d85da97e621f074ea6c633af9fa31f0087cd9265373f88857d744e85328e56d278e882302519ce600082d16a6d7e02026085610ab8151732d85d28ba614162614161621f2042626467fea6101fb539484fc461a9a8621f074ea6c633af9fa31f0087cd9265373f88621f0942f90f70a839a01ffff753579360dea3c00fb963c193fc03c3b20b02447061676503c278840382805bfcfaa102241ff4610c0b06
11 7369676e6564
