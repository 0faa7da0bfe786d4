apiaries, 14, 15, 16, 88
Apis mellifera. See honeybees
bee bread. See pollen
beekeeping, ix, 3-7, 12, 19, 33, 41, 58, 72-75, 90, 104
  in cities, 120-24
  history of, 3-5
bees. See Apis mellifera
brood, 44-47. See also larvae
comb, 28-31, 35
diseases
  foulbrood, 141-46
drones, 52, 53, 67
hive, 22-26, 30
hives, 24-29, 101
  Langstroth, 27, 98-99
  skeps, 4, 23f
honey, 108-15
  extracting, 110-12
  granulation of, 114n2
honeybees, 1-2, 9-11. See also drones; queens; workers
honeycomb, 30-33. See comb
Langstroth, L. L., 6, 97
mites. See varroa
nectar, 60-62
pollen, 61, 63-66
queens, 48-51
  rearing of, 130-36
  and swarming, 81
supers. See top boxes
swarming, 79-85
top boxes. See supers
varroa, 147-52. See also diseases
waggle dance, 68-70
workers, 54-57
