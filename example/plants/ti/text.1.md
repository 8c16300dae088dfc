# ተኽልታት
