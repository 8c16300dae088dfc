source: original
approved: yes
