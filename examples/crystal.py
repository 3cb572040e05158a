"""Prints a memory image of a cubic crystal: python3 crystal.py ATOMS_PER_SIDE

Word 0 is the number of atoms, and word 1 is where the lists start. From word 8, each atom has x, y,
z and a word for its energy. Each list is a count and then that many atoms' numbers. The atoms are
numbered at random, so an atom's neighbors are scattered through memory.
"""
import itertools
import random
import sys

STEPS = [(1, 0, 0), (-1, 0, 0), (0, 1, 0), (0, -1, 0), (0, 0, 1), (0, 0, -1)]

rng = random.Random(1)
sites = list(itertools.product(range(int(sys.argv[1])), repeat=3))
rng.shuffle(sites)
number = {site: n for n, site in enumerate(sites)}

print(len(sites), 8 + 4 * len(sites), *[0] * 6)
for site in sites:
    print(*[100 * axis + rng.randint(-9, 9) for axis in site], 0)
for x, y, z in sites:
    around = [(x + dx, y + dy, z + dz) for dx, dy, dz in STEPS]
    neighbors = [number[site] for site in around if site in number]
    print(len(neighbors), *neighbors)
print(*[0] * 16, "# for fetch.s to read ahead into")
