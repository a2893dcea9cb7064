packet 1: A to G, sent at tick 0
  path: A B C D E F G
  detour: stuck at B, walked B C D, closer at D (squared distance 128 < 144)
  delivered at tick 6 after 6 hops

packet 2: A to G, sent at tick 12
  path: A B C B A B H K J F G
  detour: stuck at B, walked B C B A B H K, closer at K (squared distance 128 < 144)
  no answer: C tried D at tick 14
  delivered at tick 22 after 10 hops

packet 3: A to G, sent at tick 40
  path: A B C B A B H K H B C B A B H K
  detour: stuck at B, walked B C B A B H K, closer at K (squared distance 128 < 144)
  detour: stuck at K, walked K H B C B A B H K, never closer (squared distance 128)
  failed at tick 55 after 15 hops: K found that the whole boundary had been walked
  on the map: a chain of working radios led from K to G

3 packets: 2 delivered, 1 failed
