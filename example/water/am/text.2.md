# ውሃ (100 °C)
