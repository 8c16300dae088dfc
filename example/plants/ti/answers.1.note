source: ti/text.1
approved: yes
