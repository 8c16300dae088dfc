# ውሃ (90 °C)
