source: am/answers.1
approved: yes
