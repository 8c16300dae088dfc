source: am/leaf.1
approved: yes
