# Bishaan (100 °C)
