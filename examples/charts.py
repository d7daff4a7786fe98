RATES = [0.01, 0.02, 0.03]
FCR = {"floating": 1.8, "sinking": 2.1}

def gain(feed, feed_type="floating"):
    return feed / FCR[feed_type]

def plan(kg, month, feed_type):
    feed = kg * RATES[month - 1] * 30
    return feed, kg + gain(feed, feed_type)
