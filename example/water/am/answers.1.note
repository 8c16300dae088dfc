source: am/text.2
approved: yes
