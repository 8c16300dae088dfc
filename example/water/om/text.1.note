source: am/text.1
approved: yes
