source: am/text.2
change: substantive
approved: yes
