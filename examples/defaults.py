RATE = 0.03
FCR = {"floating": 1.5, "sinking": 2}

def gain(kg, rate=RATE, fcr=FCR["sinking"], days=7):
    return kg * rate * days / fcr
