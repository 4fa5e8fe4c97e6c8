the library: 9c6d6983b3dad694
a field, in no_room: 9c6d6983b3dad694
3,000 more, in no_room: 9c6d6983b3dad694
a hall, in no_room: 9c6d6983b3dad694
40 doors, in no_room: 9c6d6983b3dad694
a tower, in no_room: 9c6d6983b3dad694
a hall with 172 doors, in no_room: 9c6d6983b3dad694
a cavern, in no_room: 9c6d6983b3dad694
a cave with 60 doors, in no_room: 9c6d6983b3dad694
a hall, in last_room: 58a3d012ffc51372
40 doors, in last_room: 691c707a3d79d2d0
a tower, in last_room: 941ba99bc1f4161a
a hall with 172 doors, in last_room: 2bee76a14f19c70e
a cavern, in last_room: bfea5f54f64a03ab
a cave with 60 doors, in last_room: b52f792596d54d17
a hall, in middle_room: cf21c87d6ee32604
40 doors, in middle_room: 8ebb8ee31fe24639
a tower, in middle_room: cf7a5b153575a53a
a hall with 172 doors, in middle_room: 81a1a78328862743
a cavern, in middle_room: 1366b92cd9ccfe6b
a cave with 60 doors, in middle_room: 80504a5184119c86
a hall, in every_room: c84cde3de8679d11
40 doors, in every_room: 2cee53719f63e62d
a tower, in every_room: eb57fc6ddccfc752
a hall with 172 doors, in every_room: f19d9ef166fecfb4
a cavern, in every_room: 6edaf888d156aa6f
a cave with 60 doors, in every_room: 6e089496b8fb84d9
