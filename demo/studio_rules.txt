// A studio's full set of rules, for the same valley. Most tiles want more than their four materials.
tile 64
limit 4
seed 2027

grid height 0 400  // meters
grid slope 0 90    // degrees
grid wetness 0 100 // percent
grid road 0 51     // meters from the nearest road

noise regions size 2000 octaves 4
noise groves size 400 octaves 5
noise patches size 90 octaves 6
noise drifts size 48 octaves 5
noise tufts size 20 octaves 3
noise grit size 6 octaves 2

material grass #55873b
material dry_grass #a3a352
material forest #2f5230
material moss #4c7046
material dirt #7d5f3f
material mud #4f4030
material sand #d9c48f
material gravel #9b958a
material rock #77706a
material snow #f4f7fc
material ice #c4e2f0
material paving #55555a
base grass

rule steppe paints dry_grass strength 85
  where regions above 52 fade 16 wobble 10 by patches
  where wetness below 55 fade 30

rule dry_patches paints dry_grass strength 60
  where patches above 56 fade 20
  where height below 220 fade 60

rule woods paints forest
  where groves above 52 fade 10 wobble 8 by tufts
  where height below 210 fade 40 wobble 30 by drifts
  where slope below 34 fade 10

rule riverside_woods paints forest strength 80
  where wetness above 55 fade 14 wobble 12 by patches
  where groves above 42 fade 12

rule clearings paints grass strength 90
  where patches below 34 fade 10 wobble 6 by grit
  where height below 200 fade 30

rule damp_moss paints moss strength 70
  where wetness above 40 fade 24
  where drifts above 58 fade 14

rule high_moss paints moss strength 55
  where height above 150 fade 50 wobble 40 by groves
  where tufts above 62 fade 18
  where slope below 30 fade 12

rule bare_earth paints dirt strength 75
  where drifts below 33 fade 12 wobble 7 by grit

rule eroded_banks paints dirt
  where slope above 24 fade 10 wobble 6 by tufts
  where height below 190 fade 40

rule bog paints mud strength 85
  where wetness above 66 fade 12 wobble 10 by drifts
  where slope below 9 fade 6

rule puddles paints mud strength 65
  where tufts below 24 fade 12
  where wetness above 28 fade 20
  where slope below 14 fade 8

rule dunes paints sand strength 80
  where regions above 64 fade 10 wobble 8 by drifts
  where height below 120 fade 40
  where wetness below 50 fade 20

rule riverbank paints sand
  where wetness above 84 fade 10 wobble 8 by drifts

rule riverbed paints gravel
  where wetness above 94 fade 5 wobble 3 by grit

rule scree paints gravel strength 80
  where height above 180 fade 60 wobble 60 by patches
  where grit above 40 fade 50

rule talus paints gravel strength 70
  where slope above 29 fade 8 wobble 5 by drifts
  where patches above 45 fade 20

rule outcrops paints rock strength 90
  where drifts above 70 fade 8 wobble 5 by grit
  where slope above 12 fade 10

rule cliffs paints rock
  where slope above 38 fade 12 wobble 9 by drifts

rule summits paints rock strength 85
  where height above 260 fade 40 wobble 35 by groves

rule lichen paints moss strength 35
  where height above 220 fade 40
  where patches below 42 fade 16 wobble 10 by tufts

rule frost paints snow strength 40
  where height above 200 fade 50 wobble 45 by regions
  where tufts above 50 fade 40

rule snowfields paints snow
  where height above 250 fade 24 wobble 45 by drifts
  where slope below 40 fade 14

rule gullies paints snow strength 90
  where height above 215 fade 30
  where drifts below 30 fade 10

rule glaciers paints ice
  where height above 285 fade 20 wobble 25 by groves
  where slope below 22 fade 10
  where regions below 55 fade 14

rule frozen_pools paints ice strength 80
  where regions below 30 fade 8
  where wetness above 90 fade 6 wobble 4 by tufts

rule verge paints dry_grass strength 50
  where road below 26 fade 18 wobble 10 by tufts

rule shoulder paints dirt strength 90
  where road below 11 fade 6 wobble 4 by grit

rule road_bed paints gravel
  where road below 7 fade 3

rule road paints paving
  where road below 4.5 fade 2
  where regions below 60 fade 6

rule potholes paints mud strength 80
  where road below 5 fade 3
  where grit above 76 fade 10
  where wetness above 20 fade 15
