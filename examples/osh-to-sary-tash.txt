Marta's notes, [from Osh to Sary-Tash]. This is fiction, so don't ride by it.

[km 0] [start on Lenin Avenue] at the Osh bazaar. [water: taps by the gate]

[km 3.5] At the blue mosque, [turn left onto M41].

[km 24] Mady has a shop on the [right], with [water: bottled]. The [climb begins: 1,100 m, no shade].

Shepherds sell kumis along here. Their dogs are all bark.

[km 61.2] Chyiyrchyk Pass. The [climb ends] and the [descent begins].

[km 83] Gulcha, where the [descent ends]. There's [water on the left: a pump].
The best homestay is just after the bridge.

[+47.4 km] At the bus shelter, [bear right onto the old road].
The [gravel begins: deep washboard, and a drop on the [left]].

[km 152] The [gravel ends] at the ruined depot. [turn sharp left onto M41]

[km 184] [finish] at the Sary-Tash petrol station. [water]
