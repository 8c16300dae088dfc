# Corrects the boiling point.
source: original
change: substantive
approved: yes
