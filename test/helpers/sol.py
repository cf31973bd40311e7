"""The length of a Martian day, its clock, and the forecast that drawn missions share."""
SOL = 1480
FORECAST = [(0, -78), (360, -88), (540, -62), (720, -34), (870, -26), (1200, -66), (SOL, -78)]


def clock(minute):
    return "%02d:%02d" % divmod(minute, 60)


def minute_of(text):
    return int(text[:2]) * 60 + int(text[3:])


def forecast():
    """FORECAST, as a mission file gives it."""
    return [{"time": clock(minute), "air_c": degrees} for minute, degrees in FORECAST]
