source: om/text.1
approved: yes
