# Deebii
