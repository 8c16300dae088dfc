# ማይ (90 °C)
