0 d02fcbc3931d78180000000000000000080000000000000005
6 ee90dfed368649170500000000000000170100000000000084a42e5e59d85d12de62621f074ea6c633af9fa31f0087cd9265373f88857d744e85328e56d278e882302519ce6204452f70616765181982d16a6d7e00006085610ab8151732d85d28ba614162614161621f2042626467fea6101fb539484fc461a9a8621f074ea6c633af9fa31f0087cd9265373f88621f0942f90f70a839a01ffff753579360dea3c0c1f6830b3c14c119ce066c00822473dfa200c1b36c64416102456c617465720501822473dfa200c1b36c6002822473dfa201c1b36c64447061676503437365650403822473dfa201c1a9fd82805bfcfaa102241ff4610c0b0604822473dfa201c13543472f612f7061676505822473dfa201c1b36c60193802621f2042626467fea6101fb539484fc461a9a802
11 7369676e6564
