"""Index notation in Python, for the scripts' own evaluators. It uses nothing of the compiler's."""
import itertools
import re

SYMMETRIC_KINDS = ("symmetric", "voigt", "voigt(engineering)")
# The indices x, y and z have size m, and the others have size n.
USUAL_SIZES = {"n": 3, "m": 2}


def kind_of(index):
    return "m" if index in "xyz" else "n"


def points(indices, sizes):
    for values in itertools.product(*(range(sizes[kind_of(index)]) for index in indices)):
        yield dict(zip(indices, values))


class Indexed:
    """A value for each choice of the indices. An index that's given twice is summed."""

    def __init__(self, indices, sizes, value_at):
        self.free = sorted(index for index in indices if indices.count(index) == 1)
        self.sizes = sizes
        self.values = {}
        for point in points(sorted(set(indices)), sizes):
            self.values[self.key(point)] = self.values.get(self.key(point), 0) + value_at(point)

    def key(self, point):
        return tuple(point[index] for index in self.free)

    def at(self, point):
        return self.values[self.key(point)]

    def __mul__(self, other):
        return Indexed(self.free + other.free, self.sizes, lambda point: self.at(point) * other.at(point))

    def __add__(self, other):
        return Indexed(self.free, self.sizes, lambda point: self.at(point) + other.at(point))

    def __neg__(self):
        return Indexed(self.free, self.sizes, lambda point: -self.at(point))

    def __sub__(self, other):
        return self + -other


def random_tensor(declaration, rng, largest):
    sizes = [int(size) for size in re.findall(r"\d+", declaration.partition("[")[2])]
    words = re.findall(r"\w+", declaration.partition("(")[2])
    orders = [[words[0].index(letter) for letter in word] for word in words]
    if declaration.endswith(SYMMETRIC_KINDS):
        orders = list(itertools.permutations(range(len(sizes))))
    values = {}
    for start in itertools.product(*map(range, sizes)):
        value, waiting = rng.randint(-largest, largest), [start]
        while waiting:
            entry = waiting.pop()
            if entry not in values:
                values[entry] = value
                waiting += [tuple(entry[at] for at in order) for order in orders]
    return values
