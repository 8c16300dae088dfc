# ተክሎች
