"""A second implementation of the mean, which follows McFadden and McElhinny's (1988) own steps."""
import math


def vector(fit):
    d, i = math.radians(fit["declination"] / 10), math.radians(fit["inclination"] / 10)
    return [math.cos(i) * math.cos(d), math.cos(i) * math.sin(d), math.sin(i)]


def tenths(radians):
    return round(math.degrees(radians) * 10)


def direction(v):
    x, y, z = unit(v)
    return {"declination": tenths(math.atan2(y, x)) % 3600, "inclination": tenths(math.asin(z))}


def total(vectors):
    return [math.fsum(axis) for axis in zip(*vectors)]


def dot(a, b):
    return sum(p * q for p, q in zip(a, b))


def unit(v):
    return [a / math.hypot(*v) for a in v]


def nearest(pole, target):
    along = dot(target, pole)
    return unit([a - along * b for a, b in zip(target, pole)])


def numbers(lines, poles, start=None):
    """Moves one point at a time toward the mean of the rest. They begin nearest to any `start`."""
    points = [nearest(pole, start) if start else [0, 0, 0] for pole in poles]
    for _ in range(10_000):
        before, resultant = list(points), total(lines + points)
        for at, pole in enumerate(poles):
            others = [a - b for a, b in zip(resultant, points[at])]
            points[at] = nearest(pole, others)
            resultant = total([others, points[at]])
        if all(math.dist(a, b) < 1e-12 for a, b in zip(before, points)):
            break
    else:
        raise AssertionError("the points didn't stop")

    resultant = total(lines + points)
    r, m, n = math.hypot(*resultant), len(lines), len(poles)
    k = (2 * m + n - 2) / (2 * (m + n - r))
    freedom = m + n / 2 - 1
    cone = math.acos(max(-1, 1 - freedom / (k * r) * (20 ** (1 / freedom) - 1)))
    mean = direction(resultant)
    if abs(mean["inclination"]) == 900:
        mean["declination"] = 0
    return mean | {"precision": round(k, 1), "cone": tenths(cone)}
