the library: 9c6d6983b3dad694
a hall, in no_room: 9c6d6983b3dad694
a hall, in last_room: 58a3d012ffc51372
40 doors, in last_room: 691c707a3d79d2d0
