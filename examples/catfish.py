"""Two weeks of feed for one catfish pond."""
import math

BAG_KG = 25
FEED_PER_KG_GAINED = 1.8


def feed_plan(fish, grams_each, water_c, stock_kg=0):
    biomass = fish * grams_each / 1000
    if water_c < 15:
        rate = 0.005
    elif water_c < 24:
        rate = 0.02
    else:
        rate = 0.03

    total = 0
    for week in range(1, 3):
        feed = biomass * rate * 7
        biomass += feed / FEED_PER_KG_GAINED
        total += feed

    spare = stock_kg - math.ceil(total)
    return {"bags to order": max(0, -(spare // BAG_KG)), "kg in open bag": spare % BAG_KG}


if __name__ == "__main__":
    print(feed_plan(5000, 120, 27))
