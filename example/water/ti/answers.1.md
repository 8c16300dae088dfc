# መልስታት
