"""Patterns of plots to build on. A plot is (x, y, width, height)."""


def in_rows(count):
    """Returns that many plots, well apart and a hundred to a row."""
    return [(i % 100 * 32, i // 100 * 32, 8, 8) for i in range(count)]


def diagonals(side, gap):
    return [(x, y, 1, 1) for y in range(side) for x in range(-y % gap, side, gap)]


def scatter(draw, side, count, draw_size):
    """Returns that many plots at random, none of which overlap."""
    rows, plots = [0] * side, []
    while len(plots) < count:
        width, height = draw_size()
        x, y = draw.randint(0, side - width), draw.randint(0, side - height)
        columns = ((1 << width) - 1) << x
        if not any(row & columns for row in rows[y:y + height]):
            rows[y:y + height] = [row | columns for row in rows[y:y + height]]
            plots.append((x, y, width, height))
    return plots


def draw_wall(draw):
    length = draw.randint(100, 256)
    return draw.choice([(1, length), (length, 1)])
