// A mountain valley. Later rules paint over earlier ones, and strokes go over them all.
tile 64
limit 3
seed 2027

grid height 0 400  // meters
grid slope 0 90    // degrees
grid wetness 0 100 // percent
grid road 0 51     // meters from the nearest road

noise drifts size 48 octaves 5
noise patches size 90 octaves 6
noise grit size 6 octaves 2

material grass #55873b
material rock #77706a
material sand #d9c48f
material snow #f4f7fc
base grass

rule dry_patches paints sand strength 45
  where wetness below 45 fade 30
  where patches above 55 fade 30
  where height below 170 fade 60

rule riverbed paints sand
  where wetness above 86 fade 12 wobble 9 by drifts

rule scree paints rock strength 80
  where height above 190 fade 70 wobble 70 by patches
  where grit above 25 fade 70

rule cliffs paints rock
  where slope above 36 fade 14 wobble 10 by drifts

rule snowfields paints snow
  where height above 235 fade 24 wobble 50 by drifts
  where slope below 42 fade 14

rule road paints sand strength 90
  where road below 5 fade 4 wobble 2 by grit

// This one never shows, as nothing in the valley is both so high and so wet.
rule glacier_lake paints snow
  where height above 330
  where wetness above 90
