"""Writes the plan of a large terminal: python3 terminal.py WIDTH HEIGHT WAVES GATES DOORS"""
import random
import sys

width, height, waves, gates, doors = map(int, sys.argv[1:])
rng = random.Random(1)
grid = [["."] * width for _ in range(height)]
marks = iter(map(chr, range(0x100, 0x250)))


def draw(left, top, across, down, symbol):
    for y in range(top, min(top + down, height)):
        grid[y][left:left + across] = symbol * len(grid[y][left:left + across])


def place(index, count, row):
    mark = next(marks)
    draw((2 * index + 1) * width // (2 * count), row, 2, 1, mark)
    return mark


# Blocks of shops stand between corridors of 10 m, and a wall with two gaps divides the terminal.
for top in range(10, height - 30, 40):
    for left in range(10, width - 30, 50):
        draw(left, top, 40, 30, "#")
divide = height // 80 * 40 + 5
draw(0, divide, width, 1, "#")
for gap in (1, 2):
    draw(gap * width // 3, divide, 2, 1, ".")

for gate in range(gates):
    print(f"gate G{gate} at {place(gate, gates, height - 1)} closes 10:{30 + gate % 30}")
for wave in range(waves):
    bookings = " ".join(f"G{gate}={rng.randint(1, 19)}" for gate in range(gates))
    start = wave % 20
    print(f"wave W{wave} at {place(wave, waves, 0)} from 10:{start:02} to 10:{start + 9:02} {bookings}")
for door in range(doors):
    print(f"door D{door} at {place(door, doors, divide)}")
print("floor")
for row in grid:
    print("".join(row))
