source: original
words: no
approved: yes
