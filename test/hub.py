"""Writes the plan of a hub's morning, which is the load that the program is tuned on:
python3 hub.py [SEED]"""
import random
import sys

rng = random.Random(int(sys.argv[1]) if len(sys.argv) > 1 else 1)
grid = [["#"] * 600 for _ in range(300)]
marks = iter(map(chr, range(0x100, 0x250)))


def draw(left, top, across, down, symbol="."):
    for y in range(top, top + down):
        grid[y][left:left + across] = symbol * across


def place(left, top, across, down):
    mark = next(marks)
    draw(left, top, across, down, mark)
    return mark


def time(minutes):
    return f"{6 + minutes // 60:02}:{minutes % 60:02}"


# The arrivals pier runs in from the left, to a hall with pillars.
draw(2, 143, 198, 12)
draw(200, 105, 90, 90)
for top in range(113, 190, 12):
    for left in range(209, 282, 12):
        draw(left, top, 2, 2, "#")

# Three lanes lead to a concourse with shops, and four departure piers lead off that.
for lane in (145, 149, 153):
    draw(290, lane, 6, 1)
draw(296, 120, 30, 60)
draw(308, 130, 8, 10, "#")
draw(308, 160, 8, 10, "#")
draw(326, 25, 14, 250)
piers = (25, 103, 185, 263)
for top in piers:
    draw(340, top, 258, 12)

# The doors are a fourth lane, a way around the checkpoint, and two links between piers.
draw(290, 157, 6, 1)
draw(270, 60, 4, 45)
draw(270, 60, 56, 4)
draw(450, 37, 4, 66)
draw(450, 197, 4, 66)
doors = {
    "lane4": place(292, 157, 1, 1),
    "bypass": place(300, 60, 1, 4),
    "north": place(450, 70, 4, 1),
    "south": place(450, 230, 4, 1),
}

for gate in range(40):
    top, along = piers[gate % 4], gate // 4
    mark = place(365 + 25 * along, top + (12 if along % 2 else -1), 3, 1)
    print(f"gate G{gate + 1} at {mark} closes {time(150 - 3 * (gate * 7 % 40) // 2)}")

stands = [place(10 + 18 * stand, 155 if stand % 2 else 142, 2, 1) for stand in range(10)]
for wave in range(30):
    bank, turn = divmod(wave, 10)
    start = 55 * bank + turn + (rng.randint(0, 2) if turn else 0)
    gates = rng.sample(range(40), rng.randint(10, 20))
    mean = 300 // len(gates)
    bookings = " ".join(f"G{gate + 1}={rng.randint(2, 2 * mean - 1)}" for gate in gates)
    stand = stands[(turn * 3 + bank) % 10]
    print(f"wave W{wave + 1} at {stand} from {time(start)} to {time(start + 7)} {bookings}")

for name, mark in doors.items():
    print(f"door {name} at {mark}")
print("floor")
for row in grid:
    print("".join(row))
