# Bishaan (90 °C)
