# Biqiltoota
