level 0: 9 floors, 5b17aae2042c16ed couldn't find space for room 112
level 1: 10 floors, 3f53466b54092753 
level 2: 9 floors, 69a9b2efe81beec8 couldn't find space for room 105
level 3: 10 floors, 28f86b6214322516 
level 4: 10 floors, b6177252f1181f6b 
level 5: 1 floors, 09bb4a48f090e737 couldn't find space for room 103; couldn't find space for room 130; couldn't find space for room 106; couldn't find space for room 117; couldn't find space for room 86; couldn't find space for room 141
level 6: 0 floors, 0000000000000000 couldn't close the loop through rooms [62, 63, 64, 65, 66]
level 7: 10 floors, a7d85f99cf34b298 
level 8: 10 floors, eee8b338d67f6ee8 
level 9: 10 floors, eb0691d67ceadd67 
level 10: 9 floors, aab21813f14d2677 couldn't find space for room 58
level 11: 10 floors, a5f7ac5a43dd43a4 
level 12: 10 floors, cf711a3a78484139 
level 13: 0 floors, 0000000000000000 couldn't close the loop through rooms [13, 14, 15, 16, 17, 18]
level 14: 10 floors, e6e95cb33a849d72 
level 15: 10 floors, 747287451f1224a8 
level 16: 10 floors, f17969c42b3b92d7 
level 17: 10 floors, f0e8db8e0d4fb91d 
level 18: 9 floors, f27699820874e7f0 couldn't find space for room 114
level 19: 10 floors, 5d47b0abebde696d 
